#!/bin/sh
# The example in README.md runs as it's shown, and prints what README.md says that it does.
set -e

. test/support/importer.sh
enter_importer_of "$package" lab/facies

# Prints the blocks of README.md that are in the language $1.
blocks() { sed -n "/^\`\`\`$1\$/,/^\`\`\`\$/p" "$package/README.md" | grep -v '^```'; }

blocks stet > src/main.stet
blocks text > expected
stet run > printed
diff expected printed
