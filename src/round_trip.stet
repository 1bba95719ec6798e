// The proof that an older app gets back exactly what a conversion carried over.
part of rewind

// An entry that converts with no trouble, no repair and no default is restored as it was. Nothing
// calls this. It's only here to be proved.
pub fn a_clean_conversion_comes_back(plan: Plan, original: Fields) -> Bool {
  proved require model.is_well_typed(plan.shapes[0], original)
    and model.is_complete(plan.shapes[0], original)
  proved require gives_no_default(plan)
  claim result

  done = conversion.convert(plan, :live, original, [])
  if not done.findings.is_empty() { return true }
  restored = restore(plan, done.fields)
  prove every stages: Stages, trail: Stages {
    if accounts_for_all(plan, :live, original, [], stages.list, done)
        and is_trail(plan, done.fields, trail.list)
        and ends_in(plan, trail.list, restored) {
      restored == some(original)
    }
  } by {
    retraces_all(plan, original, done, stages.list, trail.list, restored)
  }

  restored == some(original)
}

spec fn gives_no_default(plan: Plan) -> Bool {
  every step in plan.steps { not has_default(step) }
}

spec fn has_default(step: Step) -> Bool {
  step is :make_required(required) and required.default is not none
}

proof fn retraces_all(
  plan: Plan,
  original: Fields,
  done: Conversion,
  stages: [Fields],
  trail: [Fields],
  restored: Fields?,
) {
  require model.is_well_typed(plan.shapes[0], original), model.is_complete(plan.shapes[0], original)
  require gives_no_default(plan), done.findings.is_empty()
  require accounts_for_all(plan, :live, original, [], stages, done)
  require is_trail(plan, done.fields, trail), ends_in(plan, trail, restored)
  require model.is_well_typed(plan.final_shape(), done.fields)
  claim restored == some(original)

  prove done.repairs_used.is_empty()

  retraces(plan, stages, trail, done.fields, trail.size - 1)
}

spec fn is_clean(plan: Plan, stages: [Fields]) -> Bool {
  stages.size == plan.steps.size + 1 and every at in 0..plan.steps.size {
    is_clean_step(plan.steps[at], plan.shapes[at], stages[at], stages[at + 1])
  }
}

spec fn is_clean_step(step: Step, shape: Shape, before: Fields, after: Fields) -> Bool {
  not has_default(step)
    and not has_trouble(step, shape, :live, before.get(step.field()))
    and is_carried(step, shape, :live, before, after)
    and model.is_well_typed(shape, before)
    and step.misfit(shape) is none
}

spec fn agree(these: Fields, those: Fields) -> Bool {
  every name: Text { these.get(name) == those.get(name) }
}

// Each stage of the way back is the matching stage of the conversion.
proof fn retraces(plan: Plan, stages: [Fields], trail: [Fields], current: Fields, undone: Int) {
  require is_clean(plan, stages), is_trail(plan, current, trail), 0 <= undone < trail.size
  require identical(current, stages[plan.steps.size]),
    model.is_well_typed(plan.final_shape(), current)
  decreases undone
  claim agree(trail[undone], stages[plan.steps.size - undone])

  if undone == 0 { return }
  retraces(plan, stages, trail, current, undone - 1)
  at = plan.steps.size - undone
  undoing_inverts(
    plan.steps[at],
    plan.shapes[at],
    stages[at],
    stages[at + 1],
    trail[undone - 1],
    trail[undone],
  )
}

proof fn undoing_inverts(
  step: Step,
  shape: Shape,
  before: Fields,
  after: Fields,
  seen: Fields,
  back: Fields,
) {
  require is_clean_step(step, shape, before, after),
    agree(seen, after),
    is_undone(step, shape, seen, back)
  claim agree(back, before)
}
