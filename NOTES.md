# Notes

## Open questions
- **Does marking a scene complete earn the rest of its pages?** The spec credits "the pages shot",
  so it doesn't. A scene that's completed 3/8 short leaves those 3/8 in the pages remaining, and the
  report says so. Many productions would credit the whole scene. For that, note the pages in full.
- **What are added scenes and pickups?** A note names only a scene, pages and whether it's complete,
  so both are worked out. A pickup is a scene that was completed on an earlier day. An added scene
  is any other scene that the breakdown doesn't have. It has no length, so it earns no credit and
  leaves the script's total alone until someone puts it in the breakdown.
- **Should the command send the email?** The spec says that it writes it, and names no mail server.
  So it writes a whole message, for a mail program to send, and never uses the network.
- **How are whole pages and nothing shown?** The spec says "whole pages and eighths" of every count,
  so they are "2 0/8" and "0/8", and not "2" and "0".

## Rules that must always hold
1. No scene is credited with more than its length, or with more than was shot of it.
2. A scene that was marked complete on one day earns nothing on a later day.
3. The pages shot so far and the pages remaining add up to the script's total.
4. No page is counted twice or lost: the earlier days and today add up to the shoot so far, however
   often the report is run.
5. Every page count reads as whole pages and eighths, never with eight eighths, and as only the
   fraction when it's under one page.
6. The email says what the assistant director saved in the editor, and there's no email if the edit
   was abandoned.
