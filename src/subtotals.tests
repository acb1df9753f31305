import ./samples { stages_of }

// The plan's order is received, on hold, a=b, which isn't the order in which they're first named.
fn parsed(requests: [Text]) -> List<Subtotal> {
  parse(requests, stages_of("on hold -> a=b\nreceived -> on hold"))
}

fn subtotal(label: Str, stages: [Size]) -> Subtotal { Subtotal { label, stages: Set.of(stages) } }

test "stages may be in any order, and in several subtotals" {
  expect parsed(["z=on hold,received", "y=received"]) == [subtotal("z", [0, 1]), subtotal("y", [0])]
}

test "the label ends at the first =, and spaces around each name are dropped" {
  expect parsed([" new, or not\t= a=b , received\n"]) == [subtotal("new, or not", [0, 2])]
}

test "labels are compared exactly" {
  expect parsed(["total=received", "Received=received", "TOTAL=received"]).size == 3
}

test "each mistake is refused, with the subtotal that has it" {
  (request, mistake): (Text, Mistake) = each(
    ("", :no_equals),
    ("received,on hold", :no_equals),
    (" =received", :empty_label),
    (" Total =received", :taken_label("Total")),
    ("on hold=received", :taken_label("on hold")),
    ("first =on hold", :taken_label("first")),
    ("x=", :empty_stage),
    ("x=received,", :empty_stage),
    ("x=received, ,on hold", :empty_stage),
    ("x=received,Received", :unknown_stage("Received")),
    ("x=first", :unknown_stage("first")),
    ("x=received,on hold, received", :repeated_stage("received")),
  )

  expect parsed([" first=received", request]) fails Invalid { request, mistake }
}
