// The commands, as functions from what was typed to what's printed. They use no ports.
import ./class_report
import ./refusal { Refusal }
import ./scheme { Scheme }

pub fn classes(scheme: Scheme, only: Text?) -> Text {
  if only is some(name) {
    return class_report.of_cross(scheme, cross_named(scheme, name))
  }

  List.filled_by(scheme.crosses.size, index => class_report.of_cross(scheme, index)).join("\n")
}

fn cross_named(scheme: Scheme, name: Str) -> Int {
  scheme.find_cross(name) else fail Refusal { message: "the scheme has no cross named {name}" }
}
