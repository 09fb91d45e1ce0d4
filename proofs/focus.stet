// Why trying each panel in turn covers every possible context.

part of focus

// The position of the focus flag that's on, or of the first focus flag if none is.
spec fn panel_of(context: Context, focus: Context) -> Int {
  opaque

  claim if focus != 0 and is_possible(context, focus) {
    0 <= result < 64
      and (focus & (u64(1) <<% result)) != 0
      and (context & focus & ~(u64(1) <<% result)) == 0
  }

  if (context & focus) == 0 { focus.trailing_zeros() } else { (context & focus).trailing_zeros() }
}

pub proof fn required_flags_are_possible(a: Trigger, b: Trigger, input: Input, focus: Context) {
  require input.begins_with(a), input.begins_with(b), is_possible(input.context, focus)
  claim is_possible(a.condition.on | b.condition.on, focus)
}

proof fn alone_turns_flags_off(wanted: [Trigger], unwanted: [Trigger], alone: Trigger) {
  require wanted.size > 0, alone.pattern == wanted[0].pattern, alone.condition.on == 0
  claim every input: Input {
    input.separates(wanted + [alone], unwanted)
      == (input.separates(wanted, unwanted) and (input.context & alone.condition.off) == 0)
  } by {
    prove if input.begins_with(wanted[0]) {
      input.begins_with(alone) == ((input.context & alone.condition.off) == 0)
    }
  }
}

proof fn other_panels_are_off(focus: Context, index: Int, others: Context) {
  require focus != 0, 0 <= index < 64, others == (focus & ~(u64(1) <<% index))
  claim every input: Input {
    if is_possible(input.context, focus) and panel_of(input.context, focus) == index {
      (input.context & others) == 0
    }
  }
}
