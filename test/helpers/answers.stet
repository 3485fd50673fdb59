// Lets a script say which call gave a wrong answer.
import keyedqueue { EntryView }

pub data WrongAnswer { call: Text }

pub fn check(call: Str, is_right: Bool) {
  if not is_right { fail WrongAnswer { call } }
}

pub fn keys_of(views: [EntryView<Int, Int, Int>]) -> List<Int> { views.map(view => view.key) }
