Include config.d/*

Host tilde.club
  User newbie
