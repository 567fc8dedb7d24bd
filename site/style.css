@import "stet/look";

@palette { color: #e8a044; gray: warm }

html, body { margin: 0; height: 100%; overflow: hidden; background: #2a140c; }
:root { --font-size: 14px; --radius: 10px; }

canvas { position: fixed; inset: 0; width: 100%; height: 100%; touch-action: none; cursor: crosshair; }

/* The keyboard's aim, which is only shown to someone who's using it. */
.aim { display: none; position: fixed; width: 22px; height: 22px; translate: -50% -50%; border: 2px solid white; border-radius: 50%; box-shadow: 0 0 0 2px #2a140c; pointer-events: none; }
canvas:focus-visible + .aim { display: block; }

.panel { padding: 6px; border-radius: 14px; color: #fbeedd; background: rgb(36 18 11 / 0.82); }
.no-gpu { position: fixed; margin: 1rem; padding: 1rem; }

/* Only the panels catch the pointer, so the ground can be clicked all round them. */
.toolbar { position: fixed; inset: auto 8px 8px; display: grid; grid-template-columns: 100%; justify-items: center; gap: 4px; pointer-events: none; }
.toolbar .panel { --gap: 6px; justify-content: center; pointer-events: auto; }
.toolbar .segmented { background: rgb(0 0 0 / 0.3); }
.toolbar [aria-pressed="true"] { color: #2a140c; background: #f0b868; }
.hint { margin: 0; text-align: center; color: #fbeedd; text-shadow: 0 1px 3px #2a140c, 0 0 8px #2a140c; }

.zoom { position: fixed; right: 0; bottom: 0; }

.heading { position: fixed; inset: 12px 12px auto; display: flex; justify-content: space-between; align-items: start; gap: 6px 8px; pointer-events: none; }
.heading hgroup { flex: 1 0 12rem; max-width: 28rem; padding: 6px 14px 8px; }
.heading h1 { margin: 0; font: 600 clamp(1.15rem, 2.1vw, 1.7rem)/1.2 Georgia, "Times New Roman", serif; color: white; }
.heading .news { margin: 0; line-height: 1.3; color: white; }

.figures { display: flex; flex-wrap: wrap; gap: 4px 16px; padding: 8px 14px; font-variant-numeric: tabular-nums; }
.figures > div { flex: auto; }
.date { margin: 0; font-size: 13px; }
.date .green { color: #b4e07c; }
.date .drought { color: #ffb070; }
.families { display: flex; gap: 2px; margin: 0 -4px; padding: 0; list-style: none; font-size: 11px; line-height: 1.25; }
.families li { flex: 1 0 90px; display: grid; margin: 0; padding: 1px 4px; border-radius: 6px; white-space: nowrap; }
.families b::first-letter { text-transform: uppercase; }
.families .hungry { color: white; background: #a8281c; }
.figures .sum { margin: 0; font-size: 12px; }
.figures dl { display: flex; justify-content: space-between; gap: 8px; margin: 4px 0 0; }
.figures dl div { display: flex; flex-direction: column-reverse; line-height: 1.2; }
.figures dd { margin: 0; font-weight: 600; }
.figures dt { font-size: 11px; color: #d9b894; }
.shares { display: flex; gap: 2px; height: 5px; margin-top: 4px; }
.shares div { border-radius: 3px; background: currentColor; }
.carried { color: #ffe08a; }
.packed { color: #cfa58c; }
.piled { color: #ff9d52; }

.help h2 { outline: none; }
.help .search { color: #ffe45c; }
.help .answer { color: #7fe8ff; }

/* A small window has little sky, and the panels have to keep clear of what happens on the surface. */
@media (max-width: 900px), (max-height: 480px) {
  .heading { inset: 6px 8px auto; gap: 4px 8px; }
  .heading hgroup { display: block; padding: 4px 10px; font-size: 13px; line-height: 1.2; }
  .heading h1 { display: inline; margin-right: 0.5em; font-size: 14px; }
  .heading .news { display: inline; font-size: inherit; line-height: inherit; }
  .figures { flex: 0 0 22rem; gap: 1px; padding: 4px 10px; line-height: 1.2; }
  .figures > div { width: 100%; }
  .families { line-height: 1.15; }
  .figures .sum { font-size: 11px; }
  .shares { height: 3px; margin-top: 1px; }
  .figures dl { margin-top: 2px; font-size: 12px; }
}

@media (max-width: 640px) {
  .heading { flex-direction: column; align-items: stretch; }
  .heading hgroup, .figures { flex: none; max-width: none; }
  .heading hgroup { min-height: 41px; }
  .figures dl div { flex-direction: row-reverse; align-items: baseline; gap: 3px; }
  .figures dl div:nth-child(n + 4) { display: none; }
}

/* The narrowest phones have no room for the tools' icons. */
@media (max-width: 360px) {
  .toolbar [aria-label="Tool"] svg { display: none; }
}

/* ## The watched animal's card, and refusals

   The card is a .panel, and the rest of its style is here. A window gets just one of the card's
   three shapes, and one level of crowding:

     height       width under 500     500 to 640          over 640
     over 640     tall, roomy         tall, roomy         tall, roomy
     481 to 640   tall, one refusal   tall, one refusal   tall, one refusal
     411 to 480   squat, tight        strip, tight        strip, one refusal
     375 to 410   squat, no figures   strip, no figures   strip, one refusal
     301 to 374   squat, no figures   strip, no figures   strip, tight
     up to 300    squat, no news      strip, no news      strip, tight

   The sums below are for the worst case, which is 320 wide with touch, where the tools take two
   rows. page/windows.tests checks the table at the corners of each of its cells. */

.portrait { display: grid; gap: 4px 6px; padding-left: 14px; }
.portrait > div:first-child { grid-area: words; }
.portrait > button { grid-area: close; }
.portrait .send { grid-area: send; display: flex; gap: 6px; }
.portrait .send button { flex: 1; height: auto; padding: 3px 6px; line-height: 1.15; white-space: normal; }
.portrait h2 { margin: 0; font-size: 1rem; }
.portrait p { margin: 0; }
.portrait small { display: inline; font-weight: normal; color: #d9b894; }

/* With no card, a refusal is just above the tools. */
.toasts { --toasts-inset: auto 1rem 6rem auto; }

/* ### The three shapes. Each also says where a refusal goes, so that it covers no button. */

/* Tall. The tools and the card come to 238px, so a refusal at 17rem, or 272px, is above the card. */
@media (height > 480px) {
  .portrait { grid-template: "words close" "send send" / 1fr auto; align-items: center; width: min(26rem, 100%); }
  .portrait .send { margin-left: -8px; }
  main:has(.portrait) .toasts { --toasts-inset: auto 1rem 17rem auto; }
}

/* Strip. One row leaves room for the animal. A refusal only fits at the top of the window. */
@media (height <= 480px) and (width >= 500px) {
  .portrait { grid-template: "words send close" / 1fr 15rem auto; align-items: end; width: min(40rem, 100%); font-size: 13px; line-height: 1.2; }
  main:has(.portrait) .toasts { --toasts-inset: 0.5rem auto auto 0.5rem; }
}

/* Squat. It's too narrow for one row, so the buttons go along the bottom, out of a refusal's way. */
@media (height <= 480px) and (width < 500px) {
  .portrait { grid-template: "words words" "send close" / 1fr auto; align-items: end; width: min(26rem, 100%); font-size: 13px; line-height: 1.2; }
  .portrait .send { margin-left: -8px; }
  main:has(.portrait) .toasts { --toasts-inset: 0.5rem auto auto 0.5rem; }
}

/* ### Crowding. Each level keeps all that the ones around it do, and a roomy window has none. */

/* One refusal. Three could reach the card or leave the window. The newest comes first. */
@media (height <= 640px) {
  .toast ~ .toast { display: none; }

  /* Tight. The panels may meet, so the card is opaque and a refusal is small. A wide window has
     room for them down to 375, which is the height of a phone on its side (667 by 375). */
  @media (height <= 374px), (width <= 640px) and (height <= 480px) {
    .portrait { background: rgb(36 18 11); }
    .toast { padding-block: 4px; font-size: 13px; line-height: 1.2; }

    /* No figures. Up to 640 wide they're under the news, and end 149px down. The tools and a squat
       card come to 229px, so 410 leaves two more lines for the news or the card to grow by. */
    @media (width <= 640px) and (height <= 410px) {
      main:has(.portrait) .figures { display: none; }

      /* No news. It ends 47px down, so 300 leaves one more line. */
      @media (height <= 300px) {
        main:has(.portrait) .heading { display: none; }
      }
    }
  }
}
