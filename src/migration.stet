// A model change's steps, checked against the model that they start from.
import error
import ./model { Model, Name, Shape }
import ./steps { Misfit, Plan, Step }

pub type TypeSteps = List<Step> where 1 <= it.size <= 500, "must have 1 to 500 steps"

// The steps for each type of entry, in order. Adding a field to an unknown type creates the type.
pub type Steps = Map<Name, TypeSteps>

pub type Migration {
  pub readonly plans: Map<Text, Plan>,  // only for the types that have steps
  pub readonly model: Model,            // the model that results
}

const max_types = 200

// Fails with a 422 that names the first step that doesn't fit. `history` has the published steps
// that led to `start`, for each type that changes.
pub fn Migration.new(start: Model, steps: Steps, history: Map<Text, List<Step>>) -> Migration {
  claim if succeeds { result.follows(start, steps) }

  var plans = Map<Text, Plan>(), model = copy start
  for content_type, type_steps in steps {
    invariant every name, its_steps in steps {
      _rest.has(name) or is_planned(start, name, its_steps, plans, model)
    }

    invariant every name: Text {
      if plans.has(name) {
        any known, _ in steps { known == name }
      } else {
        identical(model.get(name), start.get(name))
      }
    }

    earlier = history.get(content_type) else []
    plan = Plan(start.get(content_type) else Shape(), type_steps, earlier) catch bad {
      fail error.with_field(misfit_error(bad.misfit), "steps.{content_type}[{bad.index}]")
    }

    model[content_type] = plan.final_shape()
    plans[content_type] = plan
  }

  if model.size > max_types {
    fail error.new(422, "A model has at most 200 types.", code: "too_many_types")
  }

  Migration { plans, model }
}

// Each type that has steps goes through them from its shape in `start`. No other type changes.
pub spec fn Migration.follows(self, start: Model, steps: Steps) -> Bool {
  (every content_type, type_steps in steps {
    is_planned(start, content_type, type_steps, @plans, @model)
  })
    and every content_type: Text {
      if @plans.has(content_type) {
        any name, _ in steps { name == content_type }
      } else {
        identical(@model.get(content_type), start.get(content_type))
      }
    }
}

spec fn is_planned(
  start: Model,
  content_type: Str,
  type_steps: [Step],
  plans: Map<Text, Plan>,
  model: Model,
) -> Bool {
  plans.get(content_type) is some(plan)
    and plan.steps == type_steps
    and (if start.get(content_type) is some(shape) {
      identical(plan.shapes[0], shape)
    } else {
      plan.shapes[0].is_empty()
    })
    and identical(model.get(content_type), some(plan.final_shape()))
}

table misfit_error(misfit: Misfit) -> error.Error {
  :no_such_field   => error.new(422, "There's no such field at this step.", code: "no_such_field")
  :name_taken      => error.new(422, "Another field has that name.", code: "name_taken")
  :not_text        => error.new(422, "Only a text field can be split.", code: "not_text")
  :bad_default     => error.new(422, "The default isn't of the field's kind.", code: "bad_default")
  :bad_option      => error.new(422, "That option isn't for these kinds.", code: "bad_option")
  :bad_row         => error.new(422, "A row has a value of the wrong kind.", code: "bad_row")
  :repeated_row    => error.new(422, "Two rows are from the same value.", code: "repeated_row")
  :too_many_fields => error.new(422, "A type has at most 200 fields.", code: "too_many_fields")
}
