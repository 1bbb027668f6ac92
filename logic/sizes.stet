// How large a formula is, and the limit on a result's size.

// A rewrite's result would be larger than the caller allows.
pub data TooBig { max_size: Size }

pub TooBig is Shown {
  fn text(self) -> Text {
    "the result would be larger than max_size, which is {@max_size}"
  }
}
