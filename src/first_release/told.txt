ann, night 1: You reached the Dairy at 00:19, and too little of the night was left for your errand.
  At 00:02 you saw someone in a green cloak going from the Lodge toward the Well.
  At 00:02 you saw a shadow with a lantern going from the Dairy toward the Chapel.
  From 00:03 to 00:07 you heard footsteps near the Lodge.
  From 00:03 to 00:04 you saw someone in a red cloak with a lantern going from the Dairy toward the Chapel.
  From 00:04 to 00:07 you saw bo with a lantern going from the Forge toward the Chapel.
  From 00:05 to 00:19 you saw gus with a lantern guarding the bell at the Chapel.
  At 00:07 you saw a shadow going from the Mill toward the Dairy.
  From 00:08 to 00:13 you heard footsteps near the Well.
  From 00:08 to 00:11 you saw someone in a red cloak going from the Dairy toward the Chapel.
  At 00:08 you saw bo with a lantern going from the Chapel toward the Hall.
  At 00:09 you heard footsteps near the Chapel.
  At 00:12 you heard footsteps near the Dairy.
  From 00:12 to 00:14 you saw someone in a red cloak meddling with the lamp at the Chapel.
  From 00:13 to 00:14 you saw bo with a lantern creeping about the bell at the Hall.
  At 00:13 you saw a shadow going from the Mill toward the Dairy.
  From 00:14 to 00:15 you heard knocking at the Dairy.
  From 00:14 to 00:15 you saw someone in a green cloak knocking at the Dairy.
  At 00:14 you saw someone in a green cloak creeping about the bell at the Hall.
  From 00:15 to 00:20 you saw someone in a red cloak going from the Chapel toward the Dairy.
  From 00:16 to 00:27 you saw someone in a green cloak going from the Dairy toward the Mill.
  At 00:17 you heard the bell at the Hall come down with a clang.
  At 00:18 you heard footsteps near the Hall.
  At 00:19 you saw bo with a lantern going from the Hall toward the Chapel.
  From 00:20 to 00:21 you saw bo with a lantern going from the Chapel toward the Forge.
  From 00:20 to 00:22 you saw gus with a lantern going from the Chapel toward the Dairy.
  From 00:22 to 00:23 you saw someone in a green cloak with a lantern going from the Chapel toward the Forge.
  From 00:23 to 00:24 you saw gus with a lantern going from the Dairy toward the Tannery.
bo, night 1: You reached the Hall at 00:10, and you made off with the bell.
  From 00:01 to 00:03 you heard footsteps near the Bakery.
  At 00:04 you found prints of clogs leading from the Bakery toward the Forge.
  At 00:04 you heard footsteps near the Lodge.
  At 00:04 you saw someone in a red cloak going from the Bakery toward the Forge.
  At 00:04 you saw someone in a red cloak with a lantern going from the Dairy toward the Chapel.
  At 00:05 you saw someone in a red cloak going from the Forge toward the Chapel.
  From 00:05 to 00:19 you saw gus with a lantern guarding the bell at the Chapel.
  From 00:06 to 00:07 you saw a shadow going from the Forge toward the Chapel.
  At 00:07 you saw a shadow going from the Mill toward the Dairy.
  At 00:08 you found prints of hobnails leading from the Dairy toward the Chapel.
  From 00:08 to 00:09 you heard footsteps near the Forge.
  At 00:08 you saw someone in a red cloak going from the Dairy toward the Chapel.
  At 00:09 you heard footsteps near the Dairy.
  From 00:10 to 00:12 you heard footsteps near the Chapel.
  From 00:10 to 00:13 you saw someone in a green cloak going from the Well toward the Hall.
  From 00:12 to 00:14 you saw someone in a red cloak meddling with the lamp at the Chapel.
  From 00:13 to 00:17 you found prints of clogs leading from the Well toward the Hall.
  From 00:13 to 00:14 you saw someone in a red cloak going from the Chapel toward the Dairy.
  From 00:14 to 00:15 you heard knocking at the Dairy.
  From 00:14 to 00:19 you saw someone in a green cloak creeping about the bell at the Hall.
  From 00:15 to 00:16 you heard footsteps near the Chapel.
  From 00:18 to 00:20 you found prints of clogs leading from the Chapel toward the Dairy.
  From 00:18 to 00:19 you heard footsteps near the Dairy.
  From 00:19 to 00:23 you found prints of clogs leading from the Forge toward the Chapel.
  At 00:19 you found prints of hobnails leading from the Chapel toward the Dairy.
  At 00:19 you found prints of hobnails leading from the Dairy toward the Chapel.
  At 00:20 you saw gus with a lantern going from the Chapel toward the Dairy.
  At 00:21 you saw someone in a red cloak standing at the Dairy.
  At 00:21 you saw someone in a red cloak with a lantern going from the Chapel toward the Dairy.
  From 00:22 to 00:23 you saw a shadow standing at the Dairy.
  At 00:22 you saw a shadow with a lantern going from the Chapel toward the Dairy.
  At 00:23 you found prints of clogs leading from the Bakery toward the Forge.
  From 00:26 to 00:29 you heard footsteps near the Well.
  From 00:30 to 00:31 you heard footsteps near the Lodge.
cy, night 1: You reached the Chapel at 00:12, and you left the lamp dark.
  From 00:00 to 00:01 you heard footsteps near the Tannery.
  From 00:02 to 00:03 you heard footsteps near the Dairy.
  At 00:04 you heard footsteps near the Chapel.
  From 00:06 to 00:07 you saw someone in a green cloak going from the Mill toward the Dairy.
  From 00:06 to 00:07 you saw someone in a green cloak with a lantern going from the Forge toward the Chapel.
  From 00:06 to 00:19 you saw gus with a lantern guarding the bell at the Chapel.
  At 00:08 you saw bo with a lantern going from the Chapel toward the Hall.
  At 00:09 you heard footsteps near the Chapel.
  From 00:09 to 00:12 you saw someone in a red cloak going from the Forge toward the Chapel.
  From 00:12 to 00:13 you heard footsteps near the Well.
  From 00:12 to 00:14 you saw bo with a lantern creeping about the bell at the Hall.
  From 00:13 to 00:18 you saw someone in a red cloak going from the Chapel toward the Dairy.
  From 00:14 to 00:15 you heard knocking at the Dairy.
  At 00:14 you saw someone in a green cloak creeping about the bell at the Hall.
  At 00:15 you saw a shadow knocking at the Dairy.
  At 00:16 you heard footsteps near the Dairy.
  At 00:17 you heard the bell at the Hall come down with a clang.
  At 00:17 you saw a shadow going from the Dairy toward the Mill.
  At 00:18 you heard footsteps near the Dairy.
  At 00:18 you heard footsteps near the Hall.
  From 00:19 to 00:20 you saw someone in a red cloak standing at the Dairy.
  At 00:19 you saw bo with a lantern going from the Hall toward the Chapel.
  At 00:19 you saw a shadow going from the Dairy toward the Mill.
  From 00:20 to 00:23 you heard footsteps near the Dairy.
  At 00:20 you saw someone in a green cloak with a lantern going from the Chapel toward the Forge.
  At 00:20 you saw gus with a lantern going from the Chapel toward the Dairy.
  At 00:24 you heard footsteps near the Tannery.
di, night 1: You reached the Dairy at 00:14, and nobody answered your knock.
  From 00:02 to 00:04 you saw someone in a red cloak with a lantern going from the Dairy toward the Chapel.
  At 00:05 you saw a shadow with a lantern guarding the bell at the Chapel.
  From 00:06 to 00:07 you heard footsteps near the Manse.
  From 00:06 to 00:09 you saw someone in a red cloak with a lantern guarding the bell at the Chapel.
  From 00:06 to 00:07 you saw a shadow going from the Dairy toward the Chapel.
  From 00:06 to 00:07 you saw a shadow with a lantern going from the Forge toward the Chapel.
  At 00:08 you saw someone in a green cloak with a lantern going from the Chapel toward the Hall.
  From 00:08 to 00:11 you saw someone in a red cloak going from the Dairy toward the Chapel.
  At 00:09 you saw a shadow going from the Forge toward the Chapel.
  From 00:10 to 00:12 you saw someone in a red cloak going from the Forge toward the Chapel.
  From 00:10 to 00:19 you saw gus with a lantern guarding the bell at the Chapel.
  From 00:12 to 00:14 you saw someone in a red cloak meddling with the lamp at the Chapel.
  From 00:13 to 00:20 you saw someone in a red cloak going from the Chapel toward the Dairy.
  At 00:17 you heard the bell at the Hall come down with a clang.
  From 00:19 to 00:23 you saw someone in a red cloak standing at the Dairy.
  At 00:19 you saw bo with a lantern going from the Hall toward the Chapel.
  At 00:20 you saw someone in a green cloak with a lantern going from the Chapel toward the Forge.
  From 00:20 to 00:22 you saw gus with a lantern going from the Chapel toward the Dairy.
  From 00:21 to 00:22 you saw a shadow with a lantern going from the Chapel toward the Forge.
  At 00:22 you heard footsteps near the Manse.
  At 00:23 you heard footsteps near the Dairy.
ed, night 1: You stayed in bed.
  From 00:11 to 00:13 you heard footsteps near the Ferry.
  At 00:15 you heard footsteps near the Inn.
  From 00:16 to 00:17 you heard footsteps near the Ferry.
flo, night 1: You reached the Hall at 00:14, and another thief got the bell.
  At 00:01 you heard footsteps near the Bakery.
  At 00:02 you saw a shadow going from the Bakery toward the Forge.
  From 00:03 to 00:04 you heard footsteps near the Bakery.
  From 00:04 to 00:10 you heard footsteps near the Forge.
  From 00:10 to 00:17 you saw bo with a lantern creeping about the bell at the Hall.
  From 00:11 to 00:13 you heard footsteps near the Chapel.
  From 00:14 to 00:15 you heard knocking at the Dairy.
  At 00:14 you saw someone in a red cloak going from the Chapel toward the Dairy.
  At 00:14 you saw someone in a red cloak meddling with the lamp at the Chapel.
  From 00:14 to 00:19 you saw gus with a lantern guarding the bell at the Chapel.
  From 00:15 to 00:16 you heard footsteps near the Chapel.
  At 00:17 you heard the bell at the Hall come down with a clang.
  From 00:18 to 00:19 you saw bo with a lantern going from the Hall toward the Chapel.
  At 00:20 you heard footsteps near the Chapel.
gus, night 1: You reached the Chapel at 00:05, and you stood guard over the bell.
  From 00:02 to 00:07 you saw a shadow going from the Mill toward the Dairy.
  At 00:04 you saw someone in a green cloak with a lantern going from the Forge toward the Chapel.
  At 00:04 you saw a shadow going from the Bakery toward the Forge.
  At 00:05 you saw someone in a red cloak going from the Forge toward the Chapel.
  From 00:05 to 00:07 you saw bo with a lantern going from the Forge toward the Chapel.
  From 00:06 to 00:07 you heard footsteps near the Dairy.
  From 00:07 to 00:08 you heard footsteps near the Forge.
  From 00:08 to 00:19 you found prints of clogs leading from the Forge toward the Chapel.
  From 00:08 to 00:11 you saw someone in a red cloak going from the Dairy toward the Chapel.
  From 00:08 to 00:09 you saw bo with a lantern going from the Chapel toward the Hall.
  From 00:09 to 00:20 you found prints of clogs leading from the Chapel toward the Hall.
  From 00:09 to 00:12 you saw someone in a red cloak going from the Forge toward the Chapel.
  From 00:10 to 00:17 you saw bo with a lantern creeping about the bell at the Hall.
  From 00:11 to 00:23 you found prints of hobnails leading from the Dairy toward the Chapel.
  From 00:12 to 00:13 you heard footsteps near the Well.
  From 00:12 to 00:14 you saw someone in a red cloak meddling with the lamp at the Chapel.
  From 00:13 to 00:16 you saw someone in a red cloak going from the Chapel toward the Dairy.
  From 00:14 to 00:22 you found prints of clogs leading from the Chapel toward the Dairy.
  From 00:14 to 00:15 you heard knocking at the Dairy.
  From 00:14 to 00:19 you saw someone in a green cloak creeping about the bell at the Hall.
  From 00:16 to 00:23 you found prints of hobnails leading from the Chapel toward the Dairy.
  At 00:17 you heard the bell at the Hall come down with a clang.
  From 00:17 to 00:18 you saw a shadow going from the Chapel toward the Dairy.
  From 00:18 to 00:19 you saw bo with a lantern going from the Hall toward the Chapel.
  From 00:19 to 00:20 you found prints of clogs leading from the Hall toward the Chapel.
  At 00:19 you heard footsteps near the Dairy.
  At 00:20 you saw bo with a lantern going from the Chapel toward the Forge.
  At 00:20 you saw a shadow standing at the Dairy.
  At 00:20 you saw a shadow going from the Chapel toward the Dairy.
  At 00:21 you saw someone in a green cloak with a lantern going from the Chapel toward the Forge.
  From 00:21 to 00:23 you saw someone in a red cloak standing at the Dairy.
  At 00:22 you found prints of hobnails leading from the Dairy toward the Mill.
  At 00:22 you found prints of hobnails leading from the Mill toward the Dairy.
  At 00:22 you saw someone in a green cloak going from the Dairy toward the Mill.
  At 00:22 you saw a shadow with a lantern going from the Chapel toward the Forge.
  At 00:24 you saw a shadow standing at the Dairy.
hal, night 1: You reached the Inn at 00:14, and you turned for home.
  From 00:02 to 00:05 you heard footsteps near the Mill.
  At 00:17 you heard the bell at the Hall come down with a clang.
  From 00:24 to 00:27 you heard footsteps near the Mill.
ann, night 2: You reached the Chapel at 00:18, and you stood guard over the bell.
  From 00:04 to 00:05 you heard footsteps near the Lodge.
  From 00:06 to 00:07 you saw someone in a green cloak going from the Lodge toward the Bakery.
  From 00:06 to 00:07 you saw a shadow going from the Dairy toward the Chapel.
  From 00:08 to 00:11 you saw someone in a green cloak going from the Bakery toward the Forge.
  From 00:08 to 00:09 you saw someone in a red cloak going from the Dairy toward the Chapel.
  From 00:10 to 00:12 you saw someone in a red cloak meddling with the lamp at the Chapel.
  From 00:12 to 00:19 you saw someone in a green cloak going from the Forge toward the Chapel.
  At 00:13 you saw a shadow going from the Chapel toward the Dairy.
  At 00:14 you saw someone in a red cloak going from the Chapel toward the Dairy.
  At 00:15 you saw a shadow going from the Chapel toward the Dairy.
  At 00:16 you saw someone in a red cloak going from the Chapel toward the Dairy.
  From 00:16 to 00:17 you saw a shadow watching the door of the Dairy.
  At 00:17 you saw a shadow going from the Chapel toward the Dairy.
  From 00:18 to 00:32 you saw someone in a green cloak watching the door of the Dairy.
  At 00:18 you saw someone in a red cloak going from the Chapel toward the Dairy.
  From 00:20 to 00:27 you saw someone in a green cloak creeping about the bell at the Chapel.
  From 00:25 to 00:28 you saw a shadow going from the School toward the Mill.
  From 00:28 to 00:35 you saw someone in a green cloak going from the Chapel toward the Forge.
  From 00:33 to 00:34 you saw a shadow watching the door of the Dairy.
cy, night 2: You reached the Chapel at 00:10, and you left the lamp dark.
  From 00:04 to 00:06 you saw a shadow going from the Mill toward the School.
  At 00:12 you heard footsteps near the Forge.
  At 00:14 you heard footsteps near the Forge.
  From 00:14 to 00:15 you heard footsteps near the Tannery.
  At 00:16 you heard footsteps near the Chapel.
  From 00:16 to 00:18 you saw someone in a green cloak watching the door of the Dairy.
di, night 2: You reached the Inn at 00:15, and nobody answered your knock.
  From 00:00 to 00:05 you heard footsteps near the Manse.
  At 00:06 you saw ed with a lantern going from the Inn toward the Ferry.
  From 00:06 to 00:08 you saw a shadow going from the Dairy toward the Chapel.
  At 00:07 you heard footsteps near the Inn.
  From 00:09 to 00:11 you heard footsteps near the Ferry.
  At 00:12 you heard footsteps near the Manse.
  From 00:27 to 00:28 you saw ed with a lantern watching the door of the Manse.
  From 00:34 to 00:35 you heard footsteps near the Manse.
ed, night 2: You reached the Manse at 00:14, and you kept watch on the door.
  At 00:06 you saw someone in a green cloak going from the Mill toward the School.
  From 00:10 to 00:11 you heard footsteps near the School.
  From 00:13 to 00:34 you found prints of hobnails leading from the Manse toward the Tannery.
  From 00:25 to 00:26 you heard footsteps near the School.
  From 00:27 to 00:28 you saw someone in a green cloak going from the School toward the Mill.
flo, night 2: You reached the Chapel at 00:20, and a guard kept you from the bell.
  From 00:06 to 00:09 you saw someone in a red cloak going from the Bakery toward the Forge.
  From 00:08 to 00:09 you saw a shadow going from the Dairy toward the Chapel.
  From 00:10 to 00:17 you saw someone in a red cloak going from the Forge toward the Chapel.
  From 00:10 to 00:12 you saw someone in a red cloak meddling with the lamp at the Chapel.
  From 00:18 to 00:29 you saw someone in a red cloak guarding the bell at the Chapel.
  From 00:30 to 00:31 you saw a shadow guarding the bell at the Chapel.
  At 00:33 you saw a shadow going from the Chapel toward the Forge.
  At 00:34 you heard footsteps near the Chapel.
  At 00:35 you saw a shadow going from the Chapel toward the Forge.
gus, night 2: You stayed in bed.
  From 00:04 to 00:07 you heard footsteps near the Dairy.
  From 00:06 to 00:07 you heard footsteps near the Manse.
  From 00:08 to 00:15 you heard footsteps near the Tannery.
  From 00:15 to 00:18 you heard footsteps near the Dairy.
hal, night 2: You reached the Dairy at 00:16, and you kept watch on the door.
  At 00:03 you heard footsteps near the Mill.
  From 00:11 to 00:13 you saw a shadow with a lantern going from the Ferry toward the Manse.
  At 00:14 you heard footsteps near the Chapel.
  At 00:15 you heard footsteps near the Dairy.
  From 00:16 to 00:18 you saw cy going from the Chapel toward the Dairy.
  From 00:23 to 00:24 you saw a shadow going from the Inn toward the School.
  From 00:25 to 00:28 you saw a shadow going from the School toward the Mill.
