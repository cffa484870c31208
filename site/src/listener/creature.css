.creature {
  --coat: #b9622d;
  --far-coat: #8c451d;
  --hair: #45230f;
  --hoof: #33190a;
  --blaze: #fff6e6;
  --eye: #fff;
  --pupil: #25130a;
  --impact: #fffdf2;
}
.gray { --coat: #8d97a8; --far-coat: #697385; --hair: #f5f2ea }
[data-species="unsure"] { --coat: #cfa588; --far-coat: #b98f73; --hair: #94735c }
[data-species="drunk"] { --blaze: #e5484d }
.query { fill: #5d7396; font: 700 72px var(--font-heading) }
.hiccup { fill: #fff6; stroke: #5d7396; stroke-width: 2 }
