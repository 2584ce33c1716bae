// Joining, logging in and logging out.
import json
import server/scenarios { anonymous, Reply }
import ./clients { enter, expect_refusal, log_in, open_target, placed, sign_up, with_server }
import ./offers { measured, stretched }

with scenarios

fn join_as(name: Str, password: Str) -> Reply {
  anonymous().post("/join", json.object().put("name", name).put("password", password).finish())
}

test "a password is accepted just within its limits, and is otherwise told the one that it broke" {
  (letter, count) = (each("x", "é", "𝄞"), each(0, 7, 8, 1_024, 1_025, 2_048, 2_049, 4_096, 4_097))
  password = letter.repeat(count).replace("xx", "xq")  // A run of one ASCII letter is too common.
  with_server(() => {
    reply = join_as("ann", password)
    if count < 8 {
      expect_refusal(reply, 400, "bad_password", "at least 8 characters")
    } else if count > 4_096 {
      expect_refusal(reply, 400, "bad_password", "at most 4096 characters")
    } else if password.size > 4_096 {
      expect_refusal(reply, 400, "bad_password", "at most 4096 bytes")
    } else {
      expect reply.status() == 200
    }
  })
}

test "a password can't be a common one, or the team's name" {
  with_server(() => {
    expect_refusal(join_as("bob", "password"), 400, "bad_password")
    expect_refusal(join_as("ethanol-team", "ethanol-team"), 400, "bad_password")
  })
}

test "a session that has logged out can't read or change its team's entry" {
  with_server(() => {
    (target, ann) = (open_target(), sign_up("ann"))
    expect enter(ann, target, [measured]).status() == 200
    _ = ann.post("/logout", "")
    expect ann.get("{target}/entry").status() == 401
    expect enter(ann, target, [stretched]).status() == 401
    expect log_in("ann").get("{target}/entry").json_at("guesses") == json.encode([placed(measured)])
  })
}
