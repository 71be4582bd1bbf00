// Changing a password.
import tasks
import server/scenarios { as_user }
import ./catalogs { set_up_pair }
import ./people { agree, join, log_in, restart, send_login, with_server }
import ./replies { consents }

with scenarios

test "a new password shuts out whoever had the old one, or a token" {
  with_server(() => {
    pair = set_up_pair()
    (ann, thief) = (pair.ann, log_in("ann"))
    path = agree([ann, pair.bo], pair.body())
    expect ann.change_password("a wrong guess", "only I know this").status() == 403
    expect ann.is_signed_in() and thief.is_signed_in()
    expect send_login("/login", "ann", "only I know this").status() == 401

    changed = ann.change_password("ann password", "only I know this")
    expect changed.status() == 200
    renewed = as_user("ann").with_header("authorization", "Bearer {changed.text_at("token")}")
    if each(false, true) { restart() }

    expect not ann.is_signed_in() and not thief.is_signed_in() and pair.bo.is_signed_in()
    expect thief.withdraw(path).status() == 401
    expect send_login("/login", "ann", "ann password").status() == 401
    expect send_login("/login", "ann", "only I know this").status() == 200
    expect consents(renewed.get(path)) == "true true"
  })
}

test "a new password that joining would refuse is refused likewise, and changes nothing" {
  with_server(() => {
    name = "marguérite"
    password = each<Text>("", "short", "iloveyou", "x".repeat(4097), name, " MARGUE\u{301}RITE")
    refused = send_login("/join", name, password)
    expect refused.status() == 400

    member = join(name)
    changed = member.change_password("{name} password", password)
    expect (changed.status(), changed.body) == (400, refused.body)
    expect member.is_signed_in() and log_in(name).is_signed_in()
  })
}

test "a new password may have a NUL, as it may for joining" {
  with_server(() => {
    expect join("ann").change_password("ann password", "only\u{0}I know").status() == 200
    expect send_login("/login", "ann", "only\u{0}I know").status() == 200
  })
}

test "an admin's new password outlasts a restart with the old settings" {
  with_server(() => {
    dee = join("dee")
    expect log_in("boss").change_password("boss password", "only I know this").status() == 200
    restart()
    expect send_login("/login", "boss", "boss password").status() == 401
    boss = as_user("boss").with_login(send_login("/login", "boss", "only I know this"))
    expect boss.put("/staff/{dee.id}", "").status() == 204
  })
}

test "a login that races a new password gets no token that outlasts it" {
  with_server(() => {
    ann = join("ann")
    replies = simulate(only: [], () => tasks.map_index(2, i => if i == 0 {
      ann.change_password("ann password", "only I know this")
    } else {
      send_login("/login", "ann", "ann password")
    }))

    expect replies[0].status() == 200
    if replies[1].status() == 200 {
      expect as_user("thief").with_login(replies[1]).get("/games").status() == 401
    }
  })
}

test "of two new passwords that are sent at once, just one is set" {
  with_server(() => {
    sessions = [join("ann"), log_in("ann")]
    statuses = simulate(only: [], () => {
      tasks.map_index(
        2,
        i => sessions[i].change_password("ann password", "new secret {i}").status(),
      )
    })

    expect statuses.count(status => status == 200) == 1
    for i, status in statuses {
      expect (send_login("/login", "ann", "new secret {i}").status() == 200) == (status == 200)
    }
  })
}
