// Shows whether a page has been printed at its true size. Its drawing is in millimeters.

pub view Ruler() {
  <path class="ruler" d="M0 1v4h50v-4m-10 2v2m-10 -2v2m-10 -2v2m-10 -2v2"/>
  <text class="aside" x="53" y="4">"On paper, this ruler should measure 5 cm."</text>
}
