// The sample rules, and sheets to try them on.
import ./rules { Rules }
import ./rules_language
import ./sheets { Sheet }

pub fn rules_of(text: Str) -> Rules {
  rules_language.parse(text) catch e { panic("{e}") }
}

pub fn sample_rules() -> Rules { rules_of(rules_language.sample.utf8_lossy()) }

pub fn roast() -> Sheet { Sheet.parse("roast.sheet", "level: light") }
pub fn moisture(percent: Str) -> Sheet { Sheet.parse("moisture.sheet", "percent: {percent}") }

pub fn cupping(grader: Str, score: Str) -> Sheet {
  Sheet.parse("cupping-{grader}.sheet", "grader: {grader}\nscore: {score}")
}

pub fn passing() -> List<Sheet> {
  [roast(), moisture("11"), cupping("ann", "84"), cupping("bo", "85")]
}
