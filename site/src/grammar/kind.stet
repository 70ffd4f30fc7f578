// The kinds of place where a writer can slip. Being right at one says nothing about another.
import ./role { Role }
import ./sentence { Decision, Sentence }

// Each role is a kind, except that details with "who" are apart from those with "which" or "that".
pub data Kind { role: Role, is_who: Bool = false }

pub fn kind_of(sentence: Sentence, decision: Decision) -> Kind {
  is_who = decision.role is :extra_detail | :essential_detail
    and sentence.has_gap(decision.gap)
    and sentence.word_after(decision.gap) == "who"
  Kind { role: decision.role, is_who }
}

pub fn Kind.label(self) -> Text {
  match @role {
    _ if @is_who => "{@role.label}, with “who”"
    :extra_detail => "{@role.label}, with “which”"
    :essential_detail => "{@role.label}, with “that”"
    else => @role.label
  }
}
