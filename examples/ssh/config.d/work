Host *
  User ann
