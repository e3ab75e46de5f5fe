#!/bin/sh
set -e

# Run this from the package's folder. A program that adds the package has to pass `stet prove`,
# which proves the package's guards again, and can reject one that passes here. One program uses a driver,
# and the other is the README's example. Each has a push and a receiver that fails.
package=$(pwd)
folder=$(mktemp -d)
trap 'rm -rf "$folder"' EXIT

block() {
  awk -v kind="$1" '/^```/ { inside = $0 == "```" kind; next } inside' "$package/README.md"
}

stet new "$folder/user" tool empty > /dev/null
cd "$folder/user"
stet add "$package" rowing/flywheel > /dev/null
rm -f src/*.tests
cat > src/main.stet <<END
import rowing/flywheel { Driver, Settings }
import rowing/flywheel/simulator { Simulator, steady }

fn main() {
  settings = Settings {
    counts_per_turn: 256,
    timer_hertz: 1_000_000,
    timer_bits: 16,
    sample_period: 36us,
  }

  var wheel = Simulator(settings), driver = Driver(settings, 0, 0b00)
  for _ in 0..3 {
    wheel.row(steady, batch => {
      driver.feed(batch.stamps, batch.lines, (_, report) => {
        if report.step == :illegal or report.is_after_lapse { Console.print("fault") }
        if report.stroke is some(stroke) {
          Console.print("stroke {stroke.number} reached {stroke.peak_rpm.to_fixed(0)} rpm")
        }
      })
    })
  }

  _ = driver.push(0, 0b00)
  driver.feed([1], [0b11], (_, _) => fail Refused {}) catch _ { Console.print("refused") }
}

data Refused {}
END

stet prove
stet run src/main.stet > output.txt
diff - output.txt <<END
stroke 1 reached 403 rpm
stroke 2 reached 741 rpm
stroke 3 reached 970 rpm
refused
END

block stet | awk '{ print } / m in all/ { print "  refuse(edit monitor)" }' > src/main.stet
cat >> src/main.stet <<END

data Refused {}

fn refuse(edit monitor: Monitor) {
  _ = monitor.push(0, 0b00)
  monitor.feed([1], [0b11], (_, _) => fail Refused {}) catch _ { Console.print("refused") }
}
END

stet prove
stet run src/main.stet > output.txt
{ block text; echo refused; } | diff - output.txt
