# Random numbers for the awk programs that write scripts. awk's own rand() differs from one awk to
# the next, so this is Park and Miller's generator, which gives the same script on every machine.
# The checksums in script_deep_time_and_memory.sh depend on these numbers.
BEGIN { seed = 1 }

function below(n) {
  seed = seed * 16807 % 2147483647
  return seed % n
}
