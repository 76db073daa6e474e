// A guide, whether it's a draft or has been published.
import ./catalog { Name, Note }
import ./tree { Step }

pub const max_in_a_row = 20
pub const max_questions = 200

// What customers choose a guide by.
pub data About { title: Name, summary: Note = "" }

pub data Guide { about: About, root: Step = :end(:unfinished) }

pub fn fits(root: Step) -> Bool {
  root.depth() <= max_in_a_row and root.question_count() <= max_questions
}
