#!/usr/bin/env node
// Reads the card as the barber does, from the picture that's saved. A page test can't see into a
// canvas's lettering, so this drives the built site.
import assert from "node:assert/strict";
import { test } from "node:test";
import { eventually, inChromium, withoutWebGL } from "./support/chromium.mjs";
import { noteLettering, readCard } from "./support/lettering.mjs";

// This is 80 mm on top, 6 mm on the sides and a 3 mm moustache, with a high fade from 1.5 mm.
const sample = "R75-VD3-26Q";

function removeGuards(tab, ...guards) {
  return tab.click("Next", "Hair", "Barber's guards", ...guards, "Done");
}

test("the picture has the Turkish, the cautions, the dates and the codes, whichever language the page is in", () =>
  inChromium(async browser => {
    const tab = await browser.open(`/?code=${sample}`, noteLettering);
    await removeGuards(tab, "#3 (10 mm)");
    await tab.click("Card");
    const card = await readCard(tab, sample);
    assert.deepEqual(card.large, [
      "Usta, böyle olsun lütfen",
      "Üst | Kısaltılmayacak (60 mm), önü kaldırılacak",
      "Üste bağlama | 2 no → 4 no → 6 no → Kendi boyu",
      "Yanlar ve arka | Makineyle 2 numara (6 mm)",
      "Geçiş (fade) | Yüksek: ½ no → 1 no → 2 no",
      "Ense | Düz",
      "Sakal | Makineyle 1 numara (3 mm), sadece bıyık kalacak",
      "Bakım | Kulak tüyü yakma",
      "Üst: 80 mm için 7 hafta uzaması gerek. Bugün 60 mm kalıyor.",
      "6 mm ile 13 mm arasında tarak yok, iz kalabilir.",
      "Tarih | 1 Mart 2027",
      "Sonraki tıraş | 22 Mart 2027",
      "Yeterince uzayacağı gün | 19 Nisan 2027",
      "Gelecek sefer için kod",
      sample,
      "Saç kodu",
      "M764-2TVG-44A",
    ]);

    assert.deepEqual(card.middling, [
      "Top", "Don't shorten (60 mm), lifted at the front",
      "Into the top", "#2 → #4 → #6 → As it is",
      "Sides and back", "Clipper #2 (6 mm)",
      "Fade", "High: #½ → #1 → #2",
      "Neckline", "Square",
      "Beard", "Clipper #1 (3 mm), moustache only, shave the rest",
      "Finish", "Ear flame",
      "Top: 80 mm needs 7 weeks of growth. Today it stays at 60 mm.",
      "No guard between 6 mm and 13 mm, so a line may show.",
      "Date", "1 March 2027",
      "Next visit", "22 March 2027",
      "Long enough on", "19 April 2027",
      "Your code for next time",
      "Hair code",
    ]);

    assert.deepEqual(card.small, [
      "Like this, please",
      "Ön · Front | Yan · Side | Arka · Back",
      "6 mm | 13 mm | 19 mm | 60 mm",
      "1,5 mm | 3 mm | 6 mm",
    ]);

    await tab.click("Finish", "Türkçe", "Kart");
    assert.deepEqual(await readCard(tab, sample), card);
  }));

test("a card with every service and the longest fade is all legible, with no heads above it", () =>
  inChromium(async browser => {
    // The digits are 29 27 11, 24 13 2, 15 15, and 514 % 31 is 18.
    const code = "YWD-TF4-HHM";
    const tab = await browser.open(`/?code=${code}`, noteLettering, withoutWebGL);
    await removeGuards(tab, "#1 (3 mm)", "#5 (16 mm)");
    await tab.click("Today");
    await tab.slide("Top", 29);
    await tab.slide("Sides and back", 24);
    await tab.click("Card");
    const card = await readCard(tab, code);
    assert.deepEqual(card.large, [
      "Usta, böyle olsun lütfen",
      "Üst | Makasla, 150 mm kalacak, geriye taranacak",
      "Üste bağlama | Makas → Makas",
      "Yanlar ve arka | Kısaltılmayacak (100 mm)",
      "Geçiş (fade) | Yüksek: Ustura → 0 no → ½ no → 1½ no → 2 no → 3 no → 4 no → 6 no → Kendi boyu",
      "Ense | Yuvarlak",
      "Sakal | Kısaltılmayacak (10 mm), yanak ve boyun hattı alınacak",
      "Bakım | Saç yıkama, Sıcak havlu, Kulak tüyü yakma, Kaş düzeltme, Burun ağdası, "
        + "Yüz maskesi, Masaj, Limon kolonyası",
      "Yanlar ve arka: 130 mm için 10 hafta uzaması gerek. Bugün 100 mm kalıyor.",
      "Sakal: 25 mm için 8 hafta uzaması gerek. Bugün 10 mm kalıyor.",
      "1,5 mm ile 4,5 mm arasında tarak yok, iz kalabilir.",
      "Tarih | 1 Mart 2027",
      "Sonraki tıraş | 15 Mart 2027",
      "Yeterince uzayacağı gün | 10 Mayıs 2027",
      "Gelecek sefer için kod",
      code,
      "Saç kodu",
      "YT62-2TVG-4ZM",
    ]);

    assert.deepEqual(card.small, [
      "Like this, please",
      "130 mm | 150 mm",
      "0 mm | 0,5 mm | 1,5 mm | 4,5 mm | 6 mm | 10 mm | 13 mm | 19 mm | 100 mm",
    ]);
  }));

test("the picture has the caution for a beard that's larger than today's", () =>
  inChromium(async browser => {
    // This asks for a full beard of 10 mm.
    const code = "F78-M22-22P";
    const tab = await browser.open(`/?code=${code}`, noteLettering, withoutWebGL);
    await tab.click("Moustache", "Next", "Card");
    const card = await readCard(tab, code);
    assert.deepEqual([...card.large, ...card.middling].filter(row => /^(Sakal şekli|Beard shape)/.test(row)), [
      "Sakal şekli: Tam sakal (10 mm) için 5 hafta uzaması gerek. Bugün bir kısmı tıraşlı.",
      "Beard shape: Full (10 mm) needs 5 weeks of growth. Part of it is bare today.",
    ]);
  }));

test("a long hair code is legible", () =>
  inChromium(async browser => {
    // This is 84 mm on top and 9 mm on the sides, for a Slick back that shortens neither.
    const [code, hairCode] = ["VFZ-2E2-22J", "R7BF-D32T-VG45J"];
    const tab = await browser.open(`/?code=${code}&h=${hairCode}`, noteLettering, withoutWebGL);
    await tab.click("Next", "Card");
    assert.deepEqual((await readCard(tab, code)).large.slice(-3), [code, "Saç kodu", hairCode]);
  }));

test("an open card drops a guard that the barber unticks in another tab", () =>
  inChromium(async browser => {
    const tab = await browser.open(`/?code=${sample}`, noteLettering, withoutWebGL);
    await tab.click("Next", "Card");
    const sides = async () => (await readCard(tab, sample)).large.filter(row => /^Yanlar/.test(row));
    assert.deepEqual(await sides(), ["Yanlar ve arka | Makineyle 2 numara (6 mm)"]);
    await removeGuards(await browser.open("/", withoutWebGL), "#2 (6 mm)");
    await eventually(async () => assert.deepEqual(await sides(), [
      "Yanlar ve arka | Makineyle 3 numara (10 mm)",
      "Yanlar ve arka: Berberde 6 mm tarak yok, bu yüzden 10 mm olacak.",
    ]));
  }));
