// Stand-ins for a station's flash and its uplink. The demo and the loop's tests can make them fail.
import particles { Area, Averager, Hour }
import ./station { Flash, Uplink, capacity, channels }

// With `fails_after`, the next write stops after that many bytes.
pub data FakeFlash { first: List<u8>, second: List<u8>, fails_after: Size? = none }

pub fn FakeFlash.erased() -> FakeFlash {
  area = List.filled(Averager<channels, capacity>.max_save_size(), u8(0xff))
  FakeFlash { first: area, second: area }
}

pub FakeFlash is Flash {
  fn write(edit self, area: Area, bytes: [u8]) -> Bool {
    limit = @fails_after.take()
    written = bytes.first_items(limit else bytes.size)
    edit cells = if area is :first { @first } else { @second }
    cells[..written.size].copy_from(written)
    limit is none
  }
}

// `received` is what the server has got.
pub data FakeUplink { is_up: Bool = true, received: List<Hour<channels>> = [] }

pub FakeUplink is Uplink {
  fn send(edit self, hour: Hour<channels>) -> Bool {
    if @is_up { @received.push(hour) }
    @is_up
  }
}
