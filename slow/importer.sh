#!/bin/sh
set -e

# Run this from the package's folder. A program that adds the package has to pass `stet prove`,
# which proves the package's guards again, and can reject one that passes here. This program is the
# README's example, with a push and a receiver that fails.
package=$(pwd)
folder=$(mktemp -d)
trap 'rm -rf "$folder"' EXIT

stet new "$folder/user" tool empty > /dev/null
cd "$folder/user"
stet add "$package" rowing/flywheel > /dev/null
rm -f src/*.tests
sed -n '/^```stet$/,/^```$/p' "$package/README.md" | sed '1d;$d' | sed '$d' > src/main.stet
cat >> src/main.stet <<END

  _ = driver.push(0, 0b00)
  driver.feed([1], [0b11], (_, _) => fail Refused {}) catch _ { Console.print("refused") }
}

data Refused {}
END

stet prove
stet run src/main.stet > output.txt
diff - output.txt <<END
stroke 1 reached 403 rpm
stroke 2 reached 741 rpm
stroke 3 reached 970 rpm
refused
END
