import test_tabs { css, open_tab }
import server/scenarios { anonymous, checkpoint, wait }
import ./account { joined, mailed_code, sign_in_by_form, signed_in }
import ./main { play }
import ./people

test "a mailed link replaces a forgotten password, and works once" with scenarios, test_tabs {
  play(() => {
    (old_session, tab, since) = (joined("ann"), open_tab("/"), checkpoint())
    tab.click("Forgot your password?")
    tab.type("Email", "ann@example.com")
    tab.click("Send a link")
    code = mailed_code("ann", since)

    tab.visit("/reset#{code}")
    tab.type("Password", "another-password")
    tab.click("Set password")
    tab.click("Sign in with it")
    sign_in_by_form(tab, "ann", "another-password")
    tab.visit("/account")
    expect tab.is_visible("Sign out")
    expect old_session.send(Server.account.my_name()) fails e and e.kind is :signed_out
    expect anonymous().send(Server.reset.set_password(code, "a-third-password")) fails _
  })
}

test "an invitation, and then a link for a forgotten password, outlast a change of language"
    with scenarios, test_tabs {
  play(() => {
    invited_at = checkpoint()
    signed_in("admin").send(Server.people.invite("Rosa", "rosa@example.com", :parent))
    invitation: Text = "/reset#{mailed_code("rosa", invited_at)}"
    tab = open_tab(invitation)
    tab.click("Español")
    tab.type("Contraseña", "a-password")
    tab.click("Guardar la contraseña")
    expect not tab.screen().contains("Este enlace ya se usó o venció")
    expect signed_in("rosa").send(Server.account.my_name()) == "Rosa"

    tab.visit(invitation)
    tab.type("Contraseña", "another-password")
    tab.click("Guardar la contraseña")
    expect tab.screen().contains("Este enlace ya se usó o venció")

    wait(11m)  // An address is sent at most one link in ten minutes.
    forgot_at = checkpoint()
    anonymous().send(Server.reset.send_link("rosa@example.com"))
    tab.visit("/reset#{mailed_code("rosa", forgot_at)}")
    for language in ["English", "Español"] { tab.click(language) }
    tab.reload()
    tab.type("Contraseña", "a-third-password")
    tab.click("Guardar la contraseña")
    expect anonymous().send(Server.account.sign_in("rosa@example.com", "a-third-password")) succeeds
  })
}

type Detour = other_language | reload | back | forward | open_again

test "whatever someone does on a mailed link's page, it sets their password, once and in secret" (
  detours: [Detour; 6],
  is_invitation: Bool,
  begins_in_spanish: Bool,
) with scenarios, test_tabs {
  set_time_limit(5m)
  play(() => {
    if not is_invitation { _ = joined("rosa") }
    since = checkpoint()
    if is_invitation {
      signed_in("admin").send(Server.people.invite("Rosa", "rosa@example.com", :parent))
    } else {
      anonymous().send(Server.reset.send_link("rosa@example.com"))
    }

    (code, tab) = (mailed_code("rosa", since), test_tabs.open_blank_tab())
    if begins_in_spanish { tab.set_language("es-PE") }
    tab.visit("/reset#{code}")
    for detour in detours {
      match detour {
        :other_language => tab.click(css("a[lang]"))
        :reload => tab.reload()
        :back => {
          tab.click(css("a[href='/forgot-password']"))
          tab.back()
        }
        :forward => {
          tab.click(css("a[lang]"))
          tab.back()
          tab.forward()
        }
        :open_again => tab.visit("/reset#{code}")
      }

      // A browser sends a server all of an address up to its #.
      link = tab.attribute(css("a[lang]"), "href") else panic("a link has an address")
      for address in [tab.address(), link] { expect not address.cut('#').0.contains(code) }
    }

    tab.type(css("[name=password]"), "her-own-password")
    tab.click(css("form button"))
    expect anonymous().send(Server.account.sign_in("rosa@example.com", "her-own-password")) succeeds
    expect anonymous().send(Server.reset.set_password(code, "another-password")) fails _
    expect not since.was_logged(code)

    // She isn't then asked for a password again.
    tab.click(css("a[lang]"))
    expect tab.count(css("form")) == 0 and not tab.address().contains(code)
  })
}
