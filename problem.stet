// Why a call was refused. A call that's refused changes nothing.

pub type Problem =
  | no_such_row
  | no_such_field
  | name_in_use
  | not_wider
  | does_not_fit
  | wrong_kind
  | out_of_versions
  | out_of_ids
  | damaged

Problem is Shown {
  fn text(self) -> Text {
    match self {
      :no_such_row => "the table has no such row"
      :no_such_field => "the table has no such field"
      :name_in_use => "the table already has a field with that name"
      :not_wider => "the new kind isn't a wider form of the field's kind"
      :does_not_fit => "the value is of the wrong kind for the field, or is too large for it"
      :wrong_kind => "the field was read as a kind that it isn't"
      :out_of_versions => "the table has used all of its 2^32 - 1 versions"
      :out_of_ids => "the table has used all of its 2^32 row ids"
      :damaged =>
        "the bytes aren't a saved table, or are in a format that this release doesn't know"
    }
  }
}
