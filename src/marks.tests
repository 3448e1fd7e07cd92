fn Marks.mark(edit self, marking: Marking, position: Position, analyst: Str = "ada") -> Int {
  @make_plan(marking)
  @apply(marking, position, analyst, Moment.epoch())
}

fn Marks.listed(self) -> List<Text> {
  @oldest_first().values().map(mark => "{mark.kind.name} {mark.value} by {mark.analyst}")
}

const locker = Marking { is_public: true, addresses: ["Locker 7"] }

test "a detail changes once, and keeps the spelling and the place that made it public" {
  var marks = Marks()
  expect marks.mark(Marking { is_public: true, payment_tokens: ["z", "a"] }, 0) == 2
  expect marks.mark(Marking { ..locker, addresses: ["LOCKER 7.", "Locker 7"] }, 1) == 1

  again = Marking { is_public: true, addresses: ["z", "locker7"], payment_tokens: ["A", "a"] }
  expect marks.mark(again, 2, "al") == 2
  expect marks.listed() == [
    "payment_token z by ada",
    "payment_token a by ada",
    "address LOCKER 7. by ada",
    "address z by al",
    "payment_token A by al",
  ]
}

test "a detail that's marked again after its mark was taken off is listed as new" {
  var marks = Marks()
  _ = marks.mark(Marking { ..locker, addresses: ["locker7", "N/A"] }, 0)
  expect marks.mark(Marking { is_public: false, addresses: ["Locker 7", "locker 7", "x"] }, 1) == 1
  expect marks.mark(locker, 2, "al") == 1
  expect marks.listed() == ["address N/A by ada", "address Locker 7 by al"]
}

test "a plan changes nothing until it's applied" {
  var marks = Marks()
  detail: Detail = (:address, "locker7")
  marks.make_plan(locker)
  expect marks.is_public(detail, :as_planned) and not marks.is_public(detail, :now)
  expect marks.listed() == []

  marks.drop_plan()
  expect not marks.is_public(detail, :as_planned)

  _ = marks.mark(locker, 0)
  marks.make_plan(locker)
  expect not marks.has_plan()

  marks.make_plan(Marking { ..locker, is_public: false })
  expect marks.is_public(detail, :now) and not marks.is_public(detail, :as_planned)
}
