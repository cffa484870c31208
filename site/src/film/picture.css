.star {
  --coat: #2e2117;
  --far-coat: #54402d;
  --hair: #17100a;
  --hoof: #17100a;
  --blaze: #b9a27c;
  --eye: #2e2117;
  --pupil: #120c07;
  --impact: #54402d;
}
.rider { fill: #120c07 }
.limb { fill: none; stroke: #120c07; stroke-linecap: round; stroke-linejoin: round }
.blanket { fill: #8d7453 }
