import ./sample_files { Sketch }

fn record_of(sketch: Sketch) -> Record { sdf.read(sketch.file(), 1)[0] }

test "a formula is in Hill order" {
  for (elements, expected) in [("Br H C H Br", "CH2Br2"), ("O H Cl", "ClHO"), ("O C C", "C2O")] {
    expect formula(record_of(Sketch(elements, [], []))) == expected
  }
}
