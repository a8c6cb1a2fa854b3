import server/scenarios { kill, start }
import ./scenes { analyst, enrolled, new_dispute, with_server }

with scenarios

test "a worker's key signs them in, but not as an analyst, until it's revoked" {
  with_server(() => {
    ami = enrolled("ami")
    kill()
    start([])
    expect ami.post("/disputes", new_dispute("a")).status() == 403
    expect ami.post("/workers", `{"name":"twin"}`).status() == 403
    expect analyst().get("/workers").json_at("workers.0.has_key") == "true"

    expect analyst().delete("/workers/ami/key").status() == 204
    expect ami.get("/workers").status() == 401
    expect analyst().get("/workers").json_at("workers.0.has_key") == "false"
    expect analyst().delete("/workers/nobody/key").status() == 404
  })
}

test "a worker's name is plain, and is never given to another" {
  with_server(() => {
    _ = enrolled("ami")
    _ = analyst().delete("/workers/ami/key")
    expect analyst().post("/workers", `{"name":"ami"}`).text_at("error") == "name_taken"
    for name in ["", "Ami", "a/b", ".."] {
      expect analyst().post("/workers", "\{\"name\":\"{name}\"}").status() == 400
    }
  })
}
