test "a key tells words apart, and needs them all" {
  topic = Topic { premise: 0, reason: [:premise(0), :premise(1)], known: [0, 2] }
  expect topic.key(["1", none, "11"]) != topic.key(["11", none, "1"])
  expect topic.key(["1", none, "11"]) == topic.key(["1", "2", "11"])
  expect topic.key(["1", "2", none]) is none
}
