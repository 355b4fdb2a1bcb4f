// Which foot a kick was taken with, and in what style.
import json { Json }

pub table Kind     | label: Str {
  unrecorded       | "Not recorded"
  left_set_shot    | "Left-foot set shot"
  left_snap        | "Left-foot snap"
  left_on_the_run  | "Left foot, on the run"
  right_set_shot   | "Right-foot set shot"
  right_snap       | "Right-foot snap"
  right_on_the_run | "Right foot, on the run"
}

pub Kind is Json
