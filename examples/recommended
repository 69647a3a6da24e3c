Host tilde.club
  User newbie
  IdentityFile ~/.ssh/tilde
