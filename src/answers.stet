// Answers a device that has proved who it is. A reply is only sent once what it says is on disk.
import server/rules
import server/saved_state
import /share/wire { Refusal, Reply, Request }
import ./images
import ./state { database }

pub fn answer(request: Request, data: Path) -> Reply {
  try_to_answer(request, data) catch e {
    match e {
      Refusal(refusal) => :refused(refusal)
      else => {
        Log.line("can't answer a device: {e}")
        :refused(:busy)
      }
    }
  }
}

fn try_to_answer(request: Request, data: Path) -> Reply {
  // Permission is only the answer to a request for it, and only once a change has been saved.
  claim if succeeds and result is :permitted {
    request.question is :install(_) and saved_state.Database.change returned _
  }

  Request { model, serial, question, .. } = request
  match question {
    :check(running) => {
      // Most checks are refused, and those needn't wait in line for a change.
      _ = database.state().release_for(model, serial, running)
      (version, image) =
        database.change(rules.no_caller(), (state, _) => state.admit(model, serial, running))
      :offer(version, image)
    }
    :block(version, index) => {
      image = database.state().place_of((model, version, serial)).image
      :block(images.read_block(data, image, index))
    }
    :install(version) => {
      database.change(
        rules.no_caller(),
        (state, tx) => state.permit((model, version, serial), tx.now),
      )
      :permitted
    }
    :report(version, outcome) => {
      database.change(rules.no_caller(), (state, tx) => {
        tx.allow_when_full()  // A full disk mustn't put off a halt.
        state.report((model, version, serial), outcome, tx.now)
      })

      :recorded
    }
  }
}
