import test_tabs { css, role, wait }
import ./helpers { job_of, large_micrometer, small_box }
import ./page_helpers {
  add, comma_message, messages, open_job, open_with, open_with_small_box, press_repeat,
}

with test_tabs

test "planning takes the earlier messages away" {
  set_time_limit(3m)
  tab = open_with(large_micrometer)
  expect messages(tab) == ["Stacks E, G, H and I have to wait."]
  tab.click("Plan the sittings")
  expect messages(tab) == ["The job is planned in 2 sittings."]
}

test "a plan that changes nothing takes them away too, and its own stays for ten seconds" {
  tab = open_with_small_box("7 7")
  for _ in 0..2 { tab.click("Plan the sittings") }
  wait(9s)
  expect messages(tab)
    == ["No better plan was found, so nothing has changed. The job takes 2 sittings."]
  wait(2s)
  expect messages(tab) == []
}

test "planning leaves the message under a list that wasn't added" {
  tab = open_with_small_box("7 7")
  add(tab, "2,5")
  tab.click("Plan the sittings")
  expect tab.texts(role(:alert)) == [comma_message("2,5")]
}

test "the latest three messages show, each until it's dismissed or five seconds have passed" {
  tab = open_with_small_box("9")
  for _ in 0..3 { add(tab, "9") }
  expect messages(tab) == ["Stack D has to wait.", "Stack C has to wait.", "Stack B has to wait."]
  expect tab.texts(css(".toast button")) == ["×", "×", "×"]
  wait(3s)
  add(tab, "9")
  wait(3s)
  expect messages(tab) == ["Stack E has to wait."]
  tab.click("Dismiss")
  expect messages(tab) == []
}

test "a repeat's message stays for ten seconds, and for five if there was nothing to do" {
  tab = open_job(job_of(small_box(), 2, ["1", "2"]))
  for _ in 0..2 { press_repeat(tab, "A") }
  repeated = "Stack A was repeated as C in sitting 2."
  wait(4s)
  expect messages(tab) == ["Every sitting already has stack A, so nothing has changed.", repeated]
  wait(5s)
  expect messages(tab) == [repeated]
  wait(2s)
  expect messages(tab) == []
}
