import ../names { terrace_name }

pub view Stop(terrace: Size) {
  <span class="stop terrace-{terrace}"><b>{terrace + 1}</b>{terrace_name(terrace)}</span>
}
