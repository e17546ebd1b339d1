import ./example
import ./fixtures { today }
import ./sheet { Unreadable }

fn findings(text: Str) -> List<Finding> {
  review(text, Answers {}, example.observatory(today), today).judgments.map(it => it.finding)
}

test "each kind of bad row is pointed out" {
  expect findings(
    "id,part,title,date\nD-081,Ion pump,x,\n1,Ion pump,,\n2,Ion pump,x,08/01/2027\n3,Ion pump,x,2028-01-01\n4,Ion pmp,x,"
  )
    == [
      :problem("That ticket is already used for Oil pump 2."),
      :problem("Say what's wrong with it."),
      :problem("Give the date it was reported, as in 2027-01-08."),
      :problem("The date it was reported is in the future."),
      :unknown_equipment,
    ]
  expect findings("Ion pump,Noisy") fails Unreadable { .. }
  expect findings("equipment,defect\nIon pump,Noisy,and hot") fails Unreadable { .. }
}

test "a stray quote or a repeated column doesn't swallow a defect" {
  expect findings("equipment,defect\nIon pump,\"Noisy\nDome UPS,Flat\n") fails Unreadable { .. }
  expect findings("equipment,Equipment,defect\nIon pump,Dome UPS,Flat\n") fails Unreadable { .. }
}

test "a second defect under one ticket isn't dropped as already loaded" {
  expect findings("ticket,equipment,defect\nn/a,Ion pump,Noisy\nn/a,Ion pump,Leaks\n")
    == [:fresh, :problem("Line 2 has the same ticket. Give each defect its own, or none.")]
}
