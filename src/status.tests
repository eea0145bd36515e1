import server/scenarios { anonymous, wait }
import ./main

test "the day follows the zone and the closing time in the settings" with scenarios {
  scenarios.run(main.main, settings: ["TIME_ZONE=Africa/Nairobi", "CLOSES_AT=14:30"], () => {
    noon = anonymous().get("/status")
    expect noon.text_at("today") == "2027-03-01" and noon.json_at("is_open") == "true"
    expect noon.text_at("closes_at").starts_with("2027-03-01T11:30:00")

    wait(3h)
    expect anonymous().get("/status").json_at("is_open") == "false"

    wait(9h)
    midnight = anonymous().get("/status")
    expect midnight.text_at("today") == "2027-03-02" and midnight.json_at("is_open") == "true"
  })
}
