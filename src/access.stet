// Who may see and do what. Everyone who is signed in may see the setup, and an export that takes
// `Staff` is only for coordinators.
