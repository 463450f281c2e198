test "a malformed command is refused" {
  for line in [
    "APPEND",
    "APPEND k1",
    `APPEND k/1 {}`,
    `APPEND k1 {} {}`,
    `APPEND k1 {"persnal":{"t-ann":{"name":"Ann"}}}`,
    `APPEND k1 {"personal":{"Ann Ash":{"name":"Ann"}}}`,
    `APPEND k1 {"personal":{"t-ann":{"name":"Ann"},"t-ann":{"seat":"4"}}}`,
    `APPEND k1 {"fields":{"seat":4}}`,
    "READ 1",
    "READ 0 1",
    "READ 1 0",
    "READ 1 1001",
    "READ 1 1 31",
    "READ -1 1",
    "SENT 99999999999999999999",
    "HOLD case-1",
    "HOLD case-1 1 x",
    "GRANT",
    `GRANT ["crm",[]]`,
    `GRANT {"fields":[]}`,
    `GRANT {"consumer":"","fields":[]}`,
    `GRANT {"consumer":1,"fields":[]}`,
    `GRANT {"consumer":"crm","fields":null}`,
    `GRANT {"consumer":"crm","fields":""}`,
    `GRANT {"consumer":"crm","fields":[null]}`,
    `GRANT {"consumer":"crm","fields":{"all":"*"}}`,
    `GRANT {"consumer":"crm","fields":[],"fields":"*"}`,
    `GRANT {"consumer":"crm","fields":"*","except":["card"]}`,
    `GRANT {"consumer":"crm","fields":[]} {}`,
    "GRANTS crm",
    "TRACE",
    "TRACE t/1",
    "TRACE t-1 -1",
    "TRACE t-1 1 1",
    "FIND ",
    "FIND 1 10 ",
    `FIND 1 {"field": "mail", "value": "a@x"}`,
    `FIND -1 10 {"field":"mail","value":"a@x"}`,
    `FIND 1 10 ["mail","a@x"]`,
    `FIND 1 10 null`,
    `FIND 1 10 {"value":"a@x"}`,
    `FIND 1 10 {"field":1,"value":"a@x"}`,
    `FIND 1 10 {"field":"mail","value":null}`,
    `FIND 1 10 {"field":"mail","value":"a@x","value":"c@x"}`,
    `FIND 1 10 {"field":"mail","value":"a@x"} 5`,
  ] {
    expect parse(line) fails :bad
  }
}

fn group_booking(size: Int) -> Text {
  travelers = List.filled_by(size, i => "\"t{i}\":\{}").join(",")
  "APPEND k1 \{\"personal\":\{{travelers}}}"
}

test "an event has 500 travelers at most" {
  expect parse(group_booking(500)) is :append(_, event) and event.personal.size == 500
  expect parse(group_booking(501)) fails :bad
}

test "one HOLD names 1,000 positions at most" {
  expect parse("HOLD case-1{" 7".repeat(1_000)}") is :hold(_, positions) and positions.size == 1_000
  expect parse("HOLD case-1{" 7".repeat(1_001)}") fails :bad
}

test "a GRANT names 100 different fields at most" {
  line = `GRANT {"consumer":"crm","fields":<list>}`
  repeated = line.replace("<list>", json.encode(List.filled_by(300, i => "f{i % 100}")))
  expect parse(repeated) is :grant("crm", :only(fields)) and fields.size == 100
  expect parse(repeated.replace("]", `,"F0"]`)) fails :bad
}

test "a FIND's name and value keep their spaces, and have to be text" {
  expect parse(`FIND 2 1000 { "value": " a  \u00e9 ", "field": "" }`)
    == :find(2, 1_000, Search { field: "", value: " a  é " })
  expect parse(concat([`FIND 1 1 {"field":"mail","value":"`, [0xff], `"}`])) fails :bad
}

test "no line makes the parser panic" (line: List<u8>) {
  _ = parse(line) catch _ { return }
}
