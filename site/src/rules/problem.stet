// The reasons why a listed file isn't on the page.

pub type Problem =
  | tree_branch
  | cut_short
  | odd_address
  | unknown_folder
  | no_pattern
  | no_system
  | no_processor
  | strange_system(Text)
  | strange_processor(Text)
  | conflict(Text)
  | checks_nothing
  | in_no_block

pub fn Problem.explain(self) -> Text {
  match self {
    :tree_branch => "A line with the branches of “tree” doesn't give its file's path. List again from inside the folder, as by “find .”"
    :cut_short => "The index page cut this name short. Paste its HTML source instead."
    :odd_address => "No link can be made from this. It needs a UTF-8 path with / between its folders, or a plain http or https address."
    :unknown_folder => "A path that starts with / doesn't say which folder was listed. List again from inside the folder, as by “find .”"
    :no_pattern => "No pattern reads this name."
    :no_system => "Its pattern doesn't say which system it's for."
    :no_processor => "Its pattern doesn't say which processor it's for."
    :strange_system(word) => "Say which system “{word}” means."
    :strange_processor(word) => "Say which processor “{word}” means."
    :conflict(word) => "“{word}” in its name points to a different machine than its pattern does."
    :checks_nothing => "It checks no file that's on the page."
    :in_no_block => "No block shows it."
  }
}
