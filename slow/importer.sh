#!/bin/sh
set -e

# Run this from the package's folder. A program that adds the package has to pass `stet prove`,
# which proves the package's guards again, and can reject one that passes here. The programs are the
# README's examples, each with a push and a receiver that fails.
package=$(pwd)
folder=$(mktemp -d)
trap 'rm -rf "$folder"' EXIT

# Prints the README's first or second example, without the brace that closes its `main`.
example() {
  awk -v wanted="$1" '/^```/ { inside = /stet/ && ++seen == wanted; next } inside' \
    "$package/README.md" | sed '$d'
}

stet new "$folder/user" tool empty > /dev/null
cd "$folder/user"
stet add "$package" rowing/flywheel > /dev/null
rm -f src/*.tests
example 1 > src/main.stet
cat >> src/main.stet <<END

  _ = driver.push(0, 0b00)
  driver.feed([1], [0b11], (_, _) => fail Refused {}) catch _ { Console.print("refused") }
}

data Refused {}
END

stet prove
stet run src/main.stet > output.txt
diff - output.txt <<END
stroke 1 reached 403 rpm
stroke 2 reached 741 rpm
stroke 3 reached 970 rpm
refused
END

example 2 > src/main.stet
cat >> src/main.stet <<END

  _ = monitor.push(0, 0b00)
  monitor.feed([1], [0b11], (_, _) => fail Refused {}) catch _ { Console.print("refused") }
}

data Refused {}
END

stet prove
stet run src/main.stet > output.txt
test "$(grep -c '^stroke ' output.txt)" = 59
grep -qx 'split 1 took 124 s' output.txt
grep -qx 'finished stroke 60 at 603 m' output.txt
grep -qx 'refused' output.txt
