import ../reports/words { Remark }

// A run of sentences, each in the color of its tone.
pub view Remarks(remarks: [Remark]) {
  for i, remark in remarks key i {
    <span class="remark" data-tone={remark.tone.name}>"{remark.text} "</span>
  }
}
