// The example's files, for the tests to share.
pub const plan_json: Str = embed "../example/plan.json"
pub const counts_csv: Str = embed "../example/counts.csv"
pub const secret = "0123456789abcdef0123456789abcdef"
