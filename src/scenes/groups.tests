// Which group goes out, when, and to whom.
import server/scenarios { close }
import ../helpers { ids, receive, send, send_at_once, short_blip, with_blips }
import ../units { max_time }

with scenarios

test "close finishes go to one sighter, once the tracker has reported past them" {
  with_blips([], () => {
    expect send("ann", "NEXT") == ""
    expect send("tracker", short_blip(1, 201_000)) == "OK 201000"
    expect send("tracker", short_blip(2, 200_000)) == "OK 200000"
    expect send("tracker", "REPORTED 201999") == "OK"
    expect receive("ann") == ""

    expect send("tracker", "REPORTED 202000") == "OK"
    expect receive("ann") == "OK 2\n2 200000 7 30 pending\n1 201000 7 30 pending"
  })
}

test "a blip at the last time that's allowed can still be handed out" {
  with_blips([], () => {
    expect send("tracker", "BLIP 1 0 7 -10 {max_time} 7 0") == "OK {max_time}"
    expect send("tracker", "REPORTED {max_time - 1}") == "OK"
    expect send("ann", "NEXT") == ""

    expect send("tracker", "REPORTED {max_time}") == "OK"
    expect ids(receive("ann")) == ["1"]
  })
}

test "sighters are served in the order they asked, and one who has left loses its turn" {
  with_blips([], () => {
    for sighter in ["cy", "ann", "bo"] { expect send(sighter, "NEXT") == "" }
    close("ann")
    for id in 1..=2 { _ = send("tracker", short_blip(id, id * 200_000)) }
    expect send("officer", "REPORTED 900000") == "OK"
    expect ids(receive("cy")) == ["1"]
    expect ids(receive("bo")) == ["2"]
  })
}

test "sighters who ask at once never get the same blip" {
  with_blips([1000, 1500, 9000], () => {
    replies = send_at_once([("ann", "NEXT"), ("bo", "NEXT"), ("cy", "NEXT")])
    expect replies.map(reply => ids(reply)).sorted() == [[], ["1", "2"], ["3"]]
  })
}

test "a group that's given up goes to the sighter who is waiting" {
  with_blips([1000], () => {
    expect ids(send("ann", "NEXT")) == ["1"]
    expect send("bo", "NEXT") == ""
    match each("release", "next", "close") {
      "release" => expect send("ann", "RELEASE") == "OK"
      "next" => expect send("ann", "NEXT") == ""
      else => close("ann")
    }

    expect ids(receive("bo")) == ["1"]
  })
}

test "a late blip goes out with its neighbour, once that's no longer held" {
  with_blips([1000], () => {
    expect ids(send("ann", "NEXT")) == ["1"]
    expect send("bo", "NEXT") == ""
    expect send("tracker", short_blip(2, 900)) == "OK 900"
    expect send("ann", "CONFIRM 1 GBR1") == "OK"
    expect receive("bo") == ""

    expect send("ann", "RELEASE") == "OK"
    expect receive("bo") == "OK 2\n2 900 7 30 pending\n1 1000 7 30 confirmed GBR1"
  })
}
