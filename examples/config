# Defaults for work
Host *
  User ann
  IdentityFile ~/.ssh/work

Host mail
  HostName mail.example.org

# Pasted from the welcome message
Host tilde.club
  User newbie
  IdentityFile ~/.ssh/tilde
