// Who may do what. test/shared_tokens.py has the settings that the server refuses.
import server/scenarios { anonymous }
import ./crew { signed_in, winch, with_rope, with_server }

with scenarios

test "only a foreman changes a rope" {
  with_server(() => {
    entries = ["layouts", "wear-tables", "cuts", "reversals", "refits", "inspections"]
    for path in ["/ropes"] + entries.map(kind => "/ropes/main/{kind}") {
      expect winch().post(path, "\{}").status() == 403
      expect anonymous().post(path, "\{}").status() == 401
    }
  })
}

test "only the crew reads" {
  with_rope(() => {
    reports = ["log", "wear", "worst", "next-inspections", "what-if", "trim-plans"]
    for path in ["/ropes", "/ropes/main"] + reports.map(report => "/ropes/main/{report}") {
      expect winch().get(path).status() == 200
      expect anonymous().get(path).status() == 401
      expect signed_in("stranger").get(path).status() == 401
    }
  })
}
