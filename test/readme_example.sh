# `readme_example LANGUAGE N` prints the nth example in README.md that's in that language.
readme_example() {
  awk -v start="\`\`\`$1" -v n="$2" \
    '/^```$/ { is_code = 0 } is_code; $0 == start { is_code = ++seen == n }' "$package/README.md"
}
