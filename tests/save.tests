import codec
import particles { Averager, BufferTooSmall, Minute }
import ./helpers { add_range, at, erased, minute_at, saved, settings, settings_at, waiting }

test "with 32 channels and no hour waiting, a save fits in 512 bytes, and takes no more room" {
  var averager = Averager<32, 168>.new(settings), buffer = erased(512)
  add_range(edit averager, at(6, 0), at(6, 29))
  size = averager.save(edit buffer)
  expect size == 352 and buffer[size..] == erased(512 - size)
}

test "a save that doesn't fit is refused, and changes no byte" {
  var averager = Averager<32, 168>.new(settings)
  add_range(edit averager, at(6, 0), at(6, 29))
  size = saved(edit averager).size
  var buffer = List.filled(each(0, size - 1), u8(0xa5))
  expect averager.save(edit buffer) fails BufferTooSmall { needed } and needed == size
  expect buffer.all(byte => byte == 0xa5)
}

test "the size that's given beforehand is just enough for a full averager" {
  var buffer = Averager<32, 168>.save_buffer()
  var averager = Averager<32, 168>.new(settings)
  add_range(edit averager, at(6, 0), at(6 + 168, 0), 1h)
  expect waiting(averager).size == 168 and averager.current is not none
  expect averager.save(edit buffer) == Averager<32, 168>.max_save_size()
  expect buffer.size == Averager<32, 168>.max_save_size()
}

// The bytes were worked out from README.md's table by another program.
test "a save is laid out as README.md says" {
  var averager = Averager<3, 1>.new(settings_at(80))
  _ = averager.add(minute_at(at(6, 0)))
  _ = averager.add(Minute { ..minute_at<3>(at(7, 0)), flow_ml_per_minute: 0 })
  _ = averager.add(Minute { ..minute_at<3>(at(7, 1)), counts: [0, 0, 0] })
  _ = averager.add(minute_at(at(7, 2), particles.laser_fault))
  averager.finish_if_over(at(8, 1))
  _ = averager.add(minute_at(at(8, 0), particles.laser_fault))
  expect codec.hex(saved(edit averager))
    == [
      "02000000 a800000000000000 03000000 0100000000000000 0007713d76640600 0080dd3976640600",
      "0200000000000000 0100000000000000 0100000000000000 01000000",
      "5fa00700 50000000 70170000 b0040000 07000000 2d 03 02 01",
      "87bf1447c7e8f340 08194c5522e4a740 f21163e219632440",
      "60a00700 50000000 70170000 b0040000 07000000 2d 01 00 00",
      "0000000000000000 0000000000000000 0000000000000000",
      "6959f968",
    ].join("").replace(" ", "")
}

expect "{BufferTooSmall { needed: 352 }}" == "the buffer is too small for a save of 352 bytes"
