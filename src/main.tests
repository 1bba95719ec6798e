// These tests run the real server on a simulated network, disk and clock.
import server/scenarios { anonymous }
import ./scenes { with_server }

test "a new server has the empty model" with scenarios {
  with_server(() => {
    expect anonymous().get("/model").body == `{"model_version":0,"types":{}}`
    expect anonymous().get("/model?model_version=1").status() == 404
  })
}
