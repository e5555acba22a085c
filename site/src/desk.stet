// The page's state: what has been entered, which is saved in the browser, and what follows from it.
import json { Json }
import storage
import ./rules/examples { Example }
import ./rules/interview
import ./rules/rulebook { Rulebook }
import ./rules/search
import ./rules/sheet { Sheet }

pub data Saved { sheet: Sheet, rules: Rulebook = Rulebook {} }
Saved is Json

live store = storage.slot("desk", Saved { sheet: Example.fog.sheet() })

pub live sheet = @store.value.sheet
pub live rules = @store.value.rules
pub live day = @sheet.day(@rules)
pub live recommended = if @day is some(today) { search.recommend(today) } else { none }
pub live questions = if @day is some(today) { interview.questions(today) } else { [] }

// Whether no open question could change the recommendation.
pub live is_settled = @day is not none and @questions.all(question => question.stake != :plan)
