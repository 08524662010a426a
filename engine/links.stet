// One file's support for another, as a caller gives it.

pub data Link { supporter: Size, supported: Size }

pub data UnknownFile { file: Int }

UnknownFile is Shown {
  fn text(self) -> Text { "the archive has no file {@file}" }
}
