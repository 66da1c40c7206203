import ./samples { gem }

fn copy_with(next_rough: Int, next_polished: Int) -> Folder? {
  counters = "\"next_rough\":{next_rough},\"next_polished\":{next_polished}"
  read_copy(`{"id":"x","name":"Copy","parcel":{` + counters + "}}")
}

expect copy_with(1, 1) is not none and copy_with(5000, 9000) is not none
expect read_copy(`{"id":"x","name":"Copy","parcel":{"next_lot":9223372036854775807}}`) is none

test "a copy that opens can take more stones, and numbers them from 1 up" (
  rough: Int,
  polished: Int,
) {
  var parcel = copy (copy_with(each(1, rough), each(1, polished)) else return).parcel
  for _ in 0..3 {
    expect parcel.add_rough(gem(500)) >= 1 and parcel.add_polished(gem(200), :oval) >= 1
  }
}
