09634a86 {"number":1,"entries":[],"rules_text":"# The lab's rules. Changes take effect as soon as this file is saved.\n#\n# A sheet is a text file in a lot's folder, such as cupping-ann.sheet. The first\n# word of its name is its kind, and it has a `field: value` on each line.\n# So cupping.score means the score on each cupping sheet.\n\n# A lot has to meet these needs to enter Approved, and to stay there.\napproval\n  need 2 different cupping.grader\n  need spread cupping.score at most 1.5\n  need average cupping.score at least 80\n  need every moisture.percent between 10 and 12\n\n# When graders disagree, the lot may be cupped again, on sheets that say\n# `round: 2` and then `round: 3`. Only the latest round counts, and it's only\n# allowed if the one before it meets these needs.\nrepeat cupping up to 3 rounds\n  need 2 different cupping.grader\n  need spread cupping.score above 1.5\n\n# Only the moves that are listed here are legal.\nmove Received -> Roasted automatically\n  need 1 roast sheet\n\nmove Roasted -> Cupped automatically\n  need 2 cupping sheets\n\n# Once a number has been corrected, the decision is left to a person.\nmove Cupped -> Approved automatically unless corrected\n\nmove Cupped -> Rejected automatically unless corrected\n  need 2 different cupping.grader\n  need every cupping.score below 75\n\nmove Received -> Rejected\n  need some moisture.percent above 13\n\nmove Cupped -> Rejected\nmove Cupped -> Roasted\nmove Approved -> Cupped\nmove Rejected -> Cupped\n\n# A folder is judged once it has been quiet for `settle`, or after `patience` if\n# it never is. Every `audit`, all the folders are read again.\nsettle 100ms\npatience 1m\naudit 5m\n"}
09459624 {"number":2,"entries":[{"at":"2027-01-06T16:05:38.957780Z","lot":1,"basis":"seen","event":{"arrived":[{"inode":9977903,"born_nanos":1799251538852491993},{"stage":"received","path":"a"}]}},{"at":"2027-01-06T16:05:38.957780Z","lot":1,"basis":"seen","event":{"sheet_saved":{"name":"cupping.sheet","kind":"cupping","digest":"61981c7a4c7b4e4711b313f5f6796780","fields":[{"name":"grader","value":"Cy"},{"name":"score","value":"86"}]}}}]}
9c44b641 {"number":3,"entries":[{"at":"2027-01-06T16:05:39.662474Z","lot":2,"basis":"seen","event":{"arrived":[{"inode":9977907,"born_nanos":1799251539560492035},{"stage":"received","path":"b"}]}},{"at":"2027-01-06T16:05:39.662474Z","lot":2,"basis":"seen","event":{"sheet_saved":{"name":"cupping.sheet","kind":"cupping","digest":"61981c7a4c7b4e4711b313f5f6796780","fields":[{"name":"grader","value":"Cy"},{"name":"score","value":"86"}]}}},{"at":"2027-01-06T16:05:39.662474Z","lot":2,"basis":"tag","event":{"copied_from":1}},{"at":"2027-01-06T16:05:39.662474Z","lot":2,"basis":"seen","event":{"discounted":["61981c7a4c7b4e4711b313f5f6796780"]}}]}
113e0399 {"number":4,"entries":[{"at":"2027-01-06T16:05:40.365929Z","lot":2,"basis":"seen","event":{"sheet_removed":"cupping.sheet"}}]}
