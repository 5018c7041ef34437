// What the reports of a merge, an update and a removal have in common.

pub const dry_run_line = "This was a dry run, so nothing was changed.\n"

pub fn change_text(before: Size, after: Size) -> Text {
  "{before.with_commas()} -> {after.with_commas()}"
}
