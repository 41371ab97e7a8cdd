// When the search's short cuts begin. They only affect speed, and the order of one rule's copies.
// The tests lower them, so that small cases take all the short cuts that large ones do.

pub data Thresholds {
  // How many wasted tries aren't worth doing anything about.
  wasted_tries: Size = 16,
  // How long a list of candidates may be, and not be worth an index of several words.
  short_list: Size = 16,
}
