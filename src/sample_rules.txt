# The lab's rules. Changes take effect as soon as this file is saved.
#
# A sheet is a text file in a lot's folder, such as cupping-ann.sheet. The first
# word of its name is its kind, and it has a `field: value` on each line.
# So cupping.score means the score on each cupping sheet.

# A lot has to meet these needs to enter Approved, and to stay there.
approval
  need 2 different cupping.grader
  need spread cupping.score at most 1.5
  need average cupping.score at least 80
  need every moisture.percent between 10 and 12

# When graders disagree, the lot may be cupped again, on sheets that say
# `round: 2` and then `round: 3`. Only the latest round counts, and it's only
# allowed if the one before it meets these needs.
repeat cupping up to 3 rounds
  need 2 different cupping.grader
  need spread cupping.score above 1.5

# Only the moves that are listed here are legal.
move Received -> Roasted automatically
  need 1 roast sheet

move Roasted -> Cupped automatically
  need 2 cupping sheets

# Once a number has been corrected, the decision is left to a person.
move Cupped -> Approved automatically unless corrected

move Cupped -> Rejected automatically unless corrected
  need 2 different cupping.grader
  need every cupping.score below 75

move Received -> Rejected
  need some moisture.percent above 13

move Cupped -> Rejected
move Cupped -> Roasted
move Approved -> Cupped
move Rejected -> Cupped

# A folder is judged once it has been quiet for `settle`, or after `patience` if
# it never is. Every `audit`, all the folders are read again.
settle 2s
patience 1m
audit 5m
