// Why the numbered trials include every procedure with every listener.
part of study

proof fn trial_has_number(study: Study, p: Int, l: Int) {
  spec number = p * study.listeners.size + l

  require 0 <= p < study.procedures.size and 0 <= l < study.listeners.size

  claim 0 <= number < study.procedures.size * study.listeners.size
  claim number / study.listeners.size == p and number % study.listeners.size == l
}
