// The plan that's being worked on.
import ../rules/sample

pub var plan = sample.sample_plan()
