# wear

Ages a test folder toward a profile, and checks that every byte survives.
