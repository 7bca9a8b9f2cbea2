// Why the bits that the matches need settle which layouts pass a hunt.
part of needs

spec fn is_needed(plan: Plan, number: Int, bit: Bit) -> Bool {
  forecast.needs_bit(plan.match_at(number), bit)
}

// Whether `first` is the first of the matches up to `last` to need this bit, or none does.
spec fn is_first_to_need(plan: Plan, bit: Bit, first: Int?, last: Int) -> Bool {
  match first {
    some(number) => 1 <= number <= min(last, plan.matches)
      and is_needed(plan, number, bit)
      and every earlier in 1..number { not is_needed(plan, earlier, bit) }
    none => every number in 1..=min(last, plan.matches) { not is_needed(plan, number, bit) }
  }
}

// Whether the highest bit of the field that any match needs is the last of these, or there's just
// one.
spec fn Needs.is_widest(self, field: Field, width: Width) -> Bool {
  width <= field.width()
    and (width == 1 or @first_match[field.start() + width - 1] is not none)
    and every bit: Bit {
      if field.has(bit) and bit >= field.start() + width { @first_match[bit] is none }
    }
}

proof fn match_passes(layout: Layout, plan: Plan, number: Int) {
  require every bit: Bit { not layout.leaves_out(bit) }
  claim plan.is_clean(layout, number) == every bit: Bit {
    if is_needed(plan, number, bit) { layout.saves(bit) }
  }

  forecast.needed_bits_decide(layout, plan.match_at(number))
}

proof fn bits_of_cut(layout: Layout, field: Field, width: Int) {
  require cuts(layout, field, width)
  claim 1 <= width <= field.width()
  claim every bit: Bit {
    not layout.leaves_out(bit)
      and layout.saves(bit) != (field.has(bit) and bit >= field.start() + width)
  } by {
    spec holder = Field.holding(bit)
    prove layout.gives(holder, if holder == field { width } else { holder.width() })
    state.fields_are_apart(holder, field, bit)
  }

  prove layout.gives(field, width)
}

proof fn Needs.saving_them_passes(self, layout: Layout) {
  require every bit: Bit {
    not layout.leaves_out(bit) and (layout.saves(bit) or @first_match[bit] is none)
  }

  claim passes(layout, @plan)

  prove every number in 1..=@plan.matches { @plan.is_clean(layout, number) } by {
    match_passes(layout, @plan, number)
  }
}

proof fn Needs.cut_passes(self, layout: Layout, field: Field, width: Int, need: Width) {
  require cuts(layout, field, width), @is_widest(field, need)
  claim passes(layout, @plan) == (width >= need)

  bits_of_cut(layout, field, width)
  if width >= need {
    @saving_them_passes(layout)
  } else if @first_match[field.start() + need - 1] is some(number) {
    match_passes(layout, @plan, number)
  }
}

// With one bit less than its need, a field first fails in the first match to need that bit.
proof fn Needs.one_bit_short(self, layout: Layout, field: Field, width: Width, number: Int) {
  require width < field.width(), cuts(layout, field, width), @is_widest(field, width + 1)
  require @first_match[field.start() + width] == number
  claim 1 <= number <= @plan.matches
  claim not timeline.is_clean(layout, @plan.match_at(number))
  claim every earlier in 1..number { @plan.is_clean(layout, earlier) } by {
    match_passes(layout, @plan, earlier)
  }

  bits_of_cut(layout, field, width)
  match_passes(layout, @plan, number)
}

proof fn cuts_fail_alike(
  a: Layout,
  b: Layout,
  field: Field,
  width: Int,
  frames: [Frame],
  found: Desync,
) {
  require cuts(a, field, width), cuts(b, field, width), compare.is_verdict(a, frames, found)
  claim compare.is_verdict(b, frames, found) and found.field == field

  bits_of_cut(a, field, width)
  bits_of_cut(b, field, width)
  compare.blames_no_saved_bit(a, frames, found)
  prove every at in 0..=found.frame {
    timeline.rewound(a, frames, at) == timeline.rewound(b, frames, at)
  } by {
    timeline.order_is_ignored(a, b, frames, at, frames.size + runs.max_delay)
  }
}

// So a layout passes if every field has at least what it needs.
pub proof fn Needs.are_enough(self, layout: Layout) {
  require every field: Field {
    layout.gives(field, layout.saved_width(field)) and layout.saved_width(field) >= @of(field)
  }

  claim passes(layout, @plan)

  prove every bit: Bit {
    not layout.leaves_out(bit) and (layout.saves(bit) or @first_match[bit] is none)
  } by {
    spec field = Field.holding(bit)
    prove layout.gives(field, layout.saved_width(field)) and @is_widest(field, @of(field))
  }

  @saving_them_passes(layout)
}
