// The first screen, which depends on who is looking.
import icons { Icon }
import messages
import ../../src/home
import ./desk { TeacherDesk }
import ./family_home { FamilyHome }
import ./layout { Shell }

table Say         | text: Literal? {
  almost_there    | `You're almost in`
  ask_the_teacher | `Tell the teacher that you've made an account. Once you've been put in your family, its requests will appear here.`
}

Say is translated

view HomeScreen() at "/" in Shell {
  live mine = await Server.home.mine()

  match @mine {
    :teacher(found) => <TeacherDesk desk={found}/>
    :parent(household) => <FamilyHome household={household}/>
    :newcomer => <div class="empty">
      <Icon name={icons.door_open}/>
      <h1>{say(:almost_there)}</h1>
      <p>{say(:ask_the_teacher)}</p>
    </div>
  }
}
