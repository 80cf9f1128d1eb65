// A sample arrives whole, however slowly its student reads and however the teacher paces it.
import tasks
import server/scenarios { send_sigterm, write_bytes_until }
import ../main { token, with_any_rate, with_defaults }
import ./helpers { dial, households_in, join, publish, read_lines, receive, send, subscribe, teach }

with scenarios

test "a student who stops reading holds nobody up, and misses nothing" {
  with_any_rate(() => {
    teach("teacher")
    subscribe("slow", "systematic 2 seed=1")
    subscribe("quick", "systematic 2 seed=1")
    var sample = ""
    for start in 1..4000 by 500 {
      publish(start, start + 499)
      sample.add(receive("quick"))
    }

    expect households_in(sample).size == 2000
    expect write_bytes_until("slow", [], 5s, _ => false).bytes() == sample
  })
}

test "a slow student gets the results of 8 rounds, and beyond that is cut off" {
  rounds = each(8, 9)
  with_any_rate(() => {
    teach("teacher")
    subscribe("slow", "systematic 2 seed=1")
    publish(1, 4000)
    _ = send("teacher", "end\n" + "publish elm low 1\nend\n".repeat(rounds - 1))

    reply = write_bytes_until("slow", [], 5s, _ => false)
    text = reply.bytes().utf8_lossy()
    if rounds == 8 {
      expect households_in(text).size == 2000
      expect text.count("\ndone round=") == 8
    } else {
      expect text.ends_with("weight=2\nbye you fell too far behind\n")
      expect not text.contains("results")
      expect reply.is_closed()
    }
  })
}

test "a student who is reading keeps up with a burst of rounds" {
  with_any_rate(() => {
    teach("teacher")
    join("ann")
    _ = send("teacher", "publish elm low 1\nend\n".repeat(50))
    expect receive("ann").count("\ndone round=") == 50
  })
}

type PauseMs = Int where 0 <= it <= 150
type Pauses = List<PauseMs> where 1 <= it.size <= 30

// What happens as soon as the last household has been accepted.
type Afterward = nothing_more | teacher_hangs_up | ann_stops_sending | shutdown

// The teacher waits for each reply and then pauses. Ann takes every household, and notes its time.
fn check_pace(pauses: [PauseMs], afterward: Afterward) {
  with_any_rate(() => {
    ann = dial("join ann\nsubscribe stratified low=100% middle=1% high=1%\n")
    teacher = dial("teach {token}\n")
    _ = read_lines(ann, 2) + read_lines(teacher, 1)
    (sent_at, received_at) = tasks.all(
      () => {
        times = pauses.map(pause => {
          _ = tasks.sleep(Duration.from_ms(pause))
          now = Clock.monotonic()
          expect Net.write(teacher, "publish elm low 7\n") is :sent
          _ = read_lines(teacher, 1)
          now
        })

        match afterward {
          :nothing_more => {}
          :teacher_hangs_up => Net.close(teacher)
          :ann_stops_sending => Net.shutdown(ann)
          :shutdown => send_sigterm()
        }

        times
      },
      () => List.filled_by(pauses.size, i => {
        line = "household number={i + 1} neighborhood=elm group=low income=7 weight=1\n"
        var bytes = List<u8>()
        while bytes.size < line.size {
          expect Net.read(ann, edit bytes, line.size - bytes.size) is :ok(_)
        }

        expect bytes == line
        Clock.monotonic()
      }),
    )

    for i, time in received_at { expect time - sent_at[i] <= 100ms }
  })
}

test "at any pace, each household reaches its student once, in order and within 0.1 s" (
  pauses: Pauses,
  afterward: Afterward,
) {
  check_pace(pauses, afterward)
}

test "neither a steady stream nor whatever follows it holds a household back" {
  check_pace(each([0, 0], List.filled(100, 3)), each(Afterward.all))
}

test "a household that comes straight after another is sent, though nothing follows it" {
  with_defaults(() => {
    subscribe("ann", "systematic 2 seed=1")
    teacher = dial("teach {token}\npublish elm low 10\n")
    _ = read_lines(teacher, 2)
    expect Net.write(teacher, "publish elm low 20\n") is :sent
    expect write_bytes_until("ann", [], 100ms, _ => false).bytes()
      == "household number=2 neighborhood=elm group=low income=20 weight=2\n"
  })
}
