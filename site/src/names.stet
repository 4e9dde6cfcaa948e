// What the page calls things. Terraces are numbered from 1 at the sea, and lines are lettered from
// A at the top.

const terrace_names: List<Text> = ["Quay", "Market", "Gardens", "Chapel", "Summit"]
const line_letters: List<Text> = ["A", "B", "C", "D", "E", "F"]

pub fn terrace_name(terrace: Size) -> Text { terrace_names[terrace] }

pub fn line_letter(line: Size) -> Text { line_letters[line] }
