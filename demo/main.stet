// A bad morning in a window factory, on one cable at a megabit a second. Every machine sends an
// urgent signal every 50 ms, while the office floods the cable with bulk messages for the saws.

import ../simulation { Bus, Event, Machine }
import ../tokenbus { Address, Settings, everyone }

const millisecond = 125  // In byte times.
const settings = Settings { target: 20 * millisecond, slot: 4, max_payload: 256 }

table Tool | address: Address | reservation: Size | place: Size {
  office   | 1                | 50                | 0
  saw_a    | 10               | 200               | 0
  saw_b    | 11               | 200               | 1
  welder_a | 20               | 300               | 1
  welder_b | 21               | 300               | 2
  glazer   | 30               | 200               | 3
  camera   | 40               | 1000              | 3
}

type Factory { bus: Bus<64, 4096>, is_streaming: Bool = false }

type Tally { longest_rotation: Int = 0, slowest_signal: Int = 0, bulk_bytes: Int = 0 }

fn main() {
  var factory = Factory { bus: Bus(settings, length: 3) }
  Console.print("The target rotation is {in_ms(settings.target)}.")

  for tool in Tool.all {
    if tool is not :camera { factory.switch_on(tool) }
  }

  factory.play("The machines are switched on")

  factory.is_streaming = true
  factory.play("The office streams cutting lists")

  factory.switch_on(:camera)
  factory.play("A camera asks for more time than is left")

  _ = factory.bus.switch_off(Tool.welder_a.address)
  factory.play("A welder blows its fuse, which makes room")

  factory.bus.jam(place: 2, duration: 5 * millisecond)
  factory.play("An arc drowns the token for 5 ms")

  factory.bus.cut(1)
  factory.play("A forklift cuts the cable, and each side forms a circle")

  factory.bus.mend()
  factory.play("The cable is mended, so there are two tokens")

  if edit factory.bus.station(Tool.camera.address) is some(camera) { camera.leave() }
  factory.switch_on(:welder_a)
  factory.play("The camera leaves, and the welder is back")
}

fn Factory.switch_on(edit self, tool: Tool) {
  machine = Machine {
    address: tool.address,
    reservation: tool.reservation,
    place: tool.place,
    lateness: 1,
  }

  @bus.switch_on(machine)
}

// Runs for a second, and prints what happened.
fn Factory.play(edit self, title: Str) {
  Console.print("\n{title}")
  var tally = Tally {}
  for tick in 0..100 {
    if tick % 5 == 0 { @send_signals() }
    if @is_streaming { @fill_bulk_queue() }
    @bus.run(10 * millisecond, event => tally.note(event))
  }

  Console.print("  members: {@bus.members().map(name_of).join(", ")}")
  Console.print(
    "  longest rotation {in_ms(tally.longest_rotation)}, slowest signal {in_ms(tally.slowest_signal)}, "
      + "cutting lists {tally.bulk_bytes / 1000} kB/s"
  )
}

// A signal holds the time at which it was raised, so that its receivers can see how old it is.
fn Factory.send_signals(edit self) {
  raised = u64(@bus.now).le_bytes()
  for address in @bus.members() {
    edit station = @bus.station(address) else panic("a member is switched on")
    station.send(:urgent, everyone, raised)
  }
}

// These messages stand in for the cutting lists, and only load the cable, so a fault can lose them.
// A list that has to arrive goes whole to `send_list`.
fn Factory.fill_bulk_queue(edit self) {
  lines = "sash;oak 68x78;1180 mm;45/45;order 4711\n".repeat(6)
  edit office = @bus.station(Tool.office.address) else panic("the office is never switched off")
  loop {
    for saw in [Tool.saw_a, :saw_b] {
      office.send(:bulk, saw.address, lines) catch :queue_full { return }
    }
  }
}

fn Tally.note(edit self, event: Event) {
  match event.what {
    :got_token(rotation) => @longest_rotation = max(@longest_rotation, rotation else 0)
    :received(message) => match message.priority {
      :urgent =>
        @slowest_signal = max(@slowest_signal, event.time - Int(message.payload.load_le64(0)))
      :bulk => @bulk_bytes += message.payload.size
    }
    :became(:member) => announce(event, "joins")
    :became(:refused) => announce(event, "is refused")
    :became(:mismatched) => announce(event, "has other settings")
    :became(:left) => announce(event, "leaves")
    :became(:waiting | :invited) | :sent(_) | :got_list(_) | :list_ended(_) => {}
  }
}

fn announce(event: Event, what: Str) {
  Console.print("  {in_ms(event.time).pad_start(9)}  {name_of(event.station)} {what}")
}

fn name_of(address: Address) -> Text {
  Tool.all.first_where(tool => tool.address == address)?.name else panic("every station is a tool")
}

fn in_ms(time: Int) -> Text { "{(F64(time) / F64(millisecond)).to_fixed(1)} ms" }
