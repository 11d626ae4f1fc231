// Who may see and do what. An export that takes `Staff` is only for fundraisers, and so far
// that's all the checking that the app needs.
