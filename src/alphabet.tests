import ./ribbon { Pen, Ribbon }

fn inked(letter: Letter, form: Form) -> List<Ribbon> {
  letter.strokes(form).map(skeleton => {
    Ribbon(skeleton.stretched(point(letter.width, 1.0), point(0.0, 0.0)), Pen { size: 0.6 })
  })
}

fn touches(a: Ribbon, b: Ribbon) -> Bool {
  any step in 0..=200 {
    b.outline.contains(a.rung(a.length() * F64(step) / 200.0).center)
  }
}

expect Letter.all.map(letter => letter.capital()).join("") == "ABCDEFGHIJKLMNOPQRSTUVWXYZ"

test "every letter is in one piece" {
  letter = each(Letter.all)
  for form in letter.forms() {
    var apart = inked(letter, form)
    var joined: List<Ribbon> = [apart.remove(0)]
    while apart.find_where(a => joined.any(b => touches(a, b) or touches(b, a))) is some(next) {
      joined.push(apart.remove(next))
    }

    expect apart.is_empty()
  }
}

test "every letter but O has an identifying feature" {
  letter = each(Letter.all)
  for form in letter.forms() {
    expect letter.strokes(form).any(skeleton => skeleton.feature is not none) == (letter != :o)
  }
}

test "a Q is an O with a tail, and all of the tail identifies it" {
  strokes = Letter.q.strokes(:roman)
  expect strokes.size == 2 and strokes[..1] == Letter.o.strokes(:roman)
  expect strokes[1].feature == geometry.Span { from: 0.0, to: 1.0 }
}
