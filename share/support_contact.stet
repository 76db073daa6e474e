// Whether the support contact gives customers a way to reach anyone.

// Loading the sample sets this made-up one, if there's none yet.
pub const sample = "Call 555 0100, from 8:00 to 20:00, or write to help@example.com."

pub type Problem = blank | still_the_sample

pub fn problem(contact: Str) -> Problem? {
  if contact.is_blank() { return :blank }
  if contact == sample { :still_the_sample } else { none }
}

expect problem(each("", " \n")) == :blank
expect problem(sample) == :still_the_sample
expect problem(each("Call 555 0199", "{sample} Ask for Ann.")) is none
